const page: Place = Place.at(0, 0)

// How many pixels at this range of distances from (100, 100) pass the test.
fn Sketch.count_ring(self, from: F64, to: F64, is_counted: fn(Color) -> Bool) -> Int {
  var count = 0
  for y in 0..200 {
    for x in 0..200 {
      distance = point(F64(x - 100), F64(y - 100)).length()
      if from <= distance < to and is_counted(@canvas.color_at(x, y)) { count += 1 }
    }
  }

  count
}

test "coloring runs over the edge here, stops short there, and is streaky" {
  var sketch = Sketch.new(200, 200, u64(each(0..6)))
  sketch.color_in([page.circle(100, 100, 70)], pens.blue, 12)
  expect sketch.count_ring(74, 90, color => color != canvas.paper) > 50
  expect sketch.count_ring(60, 69, color => color == canvas.paper) > 10
  expect sketch.count_ring(90, 200, color => color != canvas.paper) == 0

  // Of the 7,800 pixels in the middle, nearly all have one coat of ink, and many have two.
  expect sketch.count_ring(0, 50, color => color.red < 140) > 7000
  expect sketch.count_ring(0, 50, color => color.red < 80) > 700
}

test "an outline wobbles with the seed, but stays near where it was meant to go" (seed: u32) {
  var one = Sketch.new(200, 200, u64(seed)), other = Sketch.new(200, 200, u64(seed) + 1)
  one.outline(page.circle(100, 100, 70), pens.outline)
  other.outline(page.circle(100, 100, 70), pens.outline)
  expect one.canvas.pixels != other.canvas.pixels
  expect one.count_ring(0, 63, color => color != canvas.paper) == 0
  expect one.count_ring(63, 77, color => color != canvas.paper) > 2000
  expect one.count_ring(77, 200, color => color != canvas.paper) == 0
}

test "merged outlines have no line where they overlap" {
  var sketch = Sketch.new(200, 200, 1)
  sketch.merged([page.circle(85, 100, 50), page.circle(115, 100, 50)], pens.yellow, pens.outline)
  expect sketch.count_ring(0, 38, color => color.red < 200) == 0
  expect sketch.count_ring(38, 75, color => color.red < 200) > 1500
}

test "a shape's coloring misses its outline, whether it's alone or merged" {
  var sketch = Sketch.new(200, 200, u64(each(0..4)))
  circle = page.circle(100, 100, 70)
  if each(false, true) {
    sketch.merged([circle], pens.yellow, pens.outline)
  } else {
    sketch.shape(circle, pens.yellow)
  }

  expect sketch.count_ring(0, 60, color => color.blue < 130) > 10_000
  expect sketch.count_ring(75, 90, color => color.red > 200 and color.blue < 130) > 20
  expect sketch.count_ring(58, 68, color => color == canvas.paper) > 0
}

test "two lines are darker where they cross" (seed: u64) {
  var sketch = Sketch.new(200, 200, seed)
  sketch.line(page.path([(20, 100), (180, 100)]), pens.outline)
  sketch.line(page.path([(100, 20), (100, 180)]), pens.outline)
  expect sketch.count_ring(0, 8, color => color.blue < 70) > 8
  expect sketch.count_ring(8, 70, color => color.blue < 70) == 0
}
