fn square(x: F64, side: F64) -> List<Point> {
  Place.at(x, 0).path([(0, 0), (side, 0), (side, side), (0, side)])
}

expect spans([square(0, 4), square(6, 4)], 1) == [Span { from: 0, to: 4 }, Span { from: 6, to: 10 }]
expect spans([square(0, 4)], 5).is_empty()
expect bounds([square(1, 2), square(6, 4)]) == Bounds { low: point(1, 0), high: point(10, 4) }

test "outlines that overlap are one shape, whichever way they run" {
  expect spans([square(0, 4), square(2, 4).reversed()], 1) == [Span { from: 0, to: 6 }]
}

test "a place turns clockwise, and then moves along its own axes" {
  spot = Place.at(10, 10).turned(tau / 4).scaled(2).moved(3, 0).origin
  expect (spot - point(10, 16)).length() < 1e-9
}

test "a curve passes through its points" {
  line = Place.at(0, 0).curve([(0, 0), (10, 8), (20, 0)])
  expect line.first() == point(0, 0) and line.has(point(10, 8)) and line.last() == point(20, 0)
}

test "a subdivided line keeps its ends, and has only short steps" (x: i8, y: i8) {
  line = subdivide([point(0, 0), point(F64(x), F64(y))], 4)
  expect (line[line.size - 1] - point(F64(x), F64(y))).length() < 1e-9
  for at in 1..line.size { expect (line[at] - line[at - 1]).length() < 4.001 }
}
