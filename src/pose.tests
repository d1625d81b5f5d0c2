test "a place on the spine faces the tail, with the belly below" {
  spine = Spine.new([point(0, 0), point(10, 0), point(10, 20)])
  expect spine.length() == 30
  expect spine.place(4) == Place.at(4, 0)
  expect spine.place(15).point(1, 2) == point(8, 6)
  expect spine.place(30).origin == point(10, 20)
}

test "however long the growl, its stretches run from left to right inside the frame" {
  build = Build(each(1, 2, 7, 14, 15, 28, 29, 60, 100_000))
  standing = build.stand(build.centered_x(), Stance {}, Expression {})
  var left = standing.head.origin.x + 50
  for at in 0..build.stretches {
    middle = standing.stretch(at).origin
    expect left < middle.x < 520 and 150 < middle.y < floor_y - 40
    left = middle.x
  }
}

test "curled up, it fits in the pencil case, with its rump turned back toward its head" {
  curled = Build(each(4, 5, 11, 28, 60)).curl_up(point(300, 290), Expression {})
  box = geometry.bounds([curled.spine.points])
  expect 120 < box.low.x and box.high.x < 500 and 120 < box.low.y and box.high.y <= 290
  expect curled.spine.place(curled.spine.length()).across.x < -0.5
}
