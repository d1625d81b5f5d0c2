import ./runs { Run }
import ./spelling

test "the picture has each frame in its place" {
  var pictures = List.filled(12, Canvas.new(600, 400))
  pictures[8].stroke([Dab { center: geometry.point(10, 20), radius: 0.4 }], rgb(0))
  ppm = to_ppm(pictures)
  header = "P6\n3600 800\n255\n"
  expect ppm.starts_with(header)
  expect ppm.size == header.size + 3600 * 800 * 3
  expect ppm[header.size..].find_where(byte => byte < 128) == (420 * 3600 + 1210) * 3
}

test "a spelling and a seed always give the same sheet, and another seed gives another" {
  letters = spelling.read("grrrp")
  first = render(letters, 7)
  expect first == render(letters, 7)
  expect first != render(letters, 8)
}

// The claims on `render` take `draw_frame` on trust, so this goes around it.
test "the finished sheet tells the story from start to end, with the creature that was spelled" {
  letters = spelling.read("gRo?")
  ppm = render(letters, 7)
  header = "P6\n3600 2000\n255\n"
  expect ppm.starts_with(header)

  var story = List.filled_by(6, step => Frame.peeking(step))
  story += List.filled_by(6, step => Frame.tiptoeing(step))
  story += List.filled_by(6, step => Frame.holding_breath(step))
  story += List.filled_by(4, at => Frame.sounding(Run { first: at, end: at + 1 }))
  story.extend([:mortified(4), :mortified(5)])
  story += List.filled_by(6, step => Frame.comforted(step))
  for number, frame in story {
    var page = Sketch.new(600, 400, wobble_of(7, number))
    scenes.draw(edit page, creature.grow(letters, 7), frame)

    // The last three pixels to the right and below are left out, since the ruling is there.
    for y in 0..397 {
      start = header.size + ((number / 6 * 400 + y) * 3600 + number % 6 * 600) * 3
      expect ppm[start..][..597 * 3] == page.canvas.pixels[y * 600 * 3..][..597 * 3]
    }
  }
}

test "no two frames wobble alike" (seed: u64) {
  expect Set.of(List.filled_by(54, number => wobble_of(seed, number))).size == 54
}
