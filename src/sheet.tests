import ./spelling

test "the picture has each frame in its place" {
  var pictures = List.filled(12, Canvas.new(600, 400))
  pictures[8].stroke([Dab { center: geometry.point(10, 20), radius: 0.4 }], rgb(0))
  ppm = to_ppm(pictures)
  header = "P6\n3600 800\n255\n"
  expect ppm.starts_with(header)
  expect ppm.size == header.size + 3600 * 800 * 3
  expect ppm[header.size..].find_where(byte => byte < 128) == (420 * 3600 + 1210) * 3
}

test "a spelling and a seed always give the same sheet, and another seed gives another" {
  letters = spelling.read("grrrp")
  first = render(letters, 7)
  expect first == render(letters, 7)
  expect first != render(letters, 8)
}
