import ./geometry { Place }
import ./pens

const blue: Color = rgb(0x6090e0)

fn dabs(corners: [(F64, F64)]) -> List<Dab> {
  Place.at(0, 0).path(corners).map(center => Dab { center, radius: 3 })
}

test "ink is darker where two strokes cross" {
  var canvas = Canvas.new(40, 40)
  canvas.stroke(dabs([(0, 20), (40, 20)]), blue)
  canvas.stroke(dabs([(20, 0), (20, 40)]), blue)
  expect canvas.color_at(5, 5) == paper
  expect 90 <= canvas.color_at(5, 20).red <= 115
  expect 30 <= canvas.color_at(20, 20).red <= 55
}

test "a stroke is no darker at its joints" {
  var straight = Canvas.new(40, 40), jointed = Canvas.new(40, 40)
  straight.stroke(dabs([(4, 20), (36, 20)]), blue)
  jointed.stroke(dabs([(4, 20), (12, 20), (20, 20), (36, 20)]), blue)
  expect jointed.pixels == straight.pixels
}

test "a stroke may run off the paper, and lightens nothing" (corners: List<(i8, i8)>) {
  var canvas = Canvas.new(30, 20)
  canvas.stroke(dabs([(0, 0), (30, 20)]), blue)
  before = copy canvas.pixels
  canvas.stroke(dabs(corners.map(((x, y)) => (F64(x), F64(y)))), rgb(0xffff80))
  for at, byte in canvas.pixels { expect byte <= before[at] }
}

test "clearing leaves paper inside the outline, and ink outside it" {
  var canvas = Canvas.new(40, 40)
  canvas.stroke(dabs([(0, 20), (40, 20)]), blue)
  canvas.clear([Place.at(0, 0).circle(35, 20, 15)])
  expect canvas.color_at(30, 20) == paper
  expect canvas.color_at(10, 20) != paper
}

test "going over a stroke again darkens it, in each color of ink" {
  ink = each(pens.plum, pens.red, pens.yellow, pens.cream, pens.teal, pens.gray)
  var canvas = Canvas.new(40, 40)
  for _ in 0..3 {
    before = canvas.color_at(20, 20)
    canvas.stroke(dabs([(0, 20), (40, 20)]), ink)
    after = canvas.color_at(20, 20)
    expect after.green < before.green and after.blue < before.blue
    expect canvas.wetness.all(wetness => wetness == 0)
  }
}

test "restoring undoes later strokes inside the outline, and only there" {
  var canvas = Canvas.new(40, 40)
  canvas.stroke(dabs([(0, 20), (40, 20)]), blue)
  earlier = copy canvas
  canvas.stroke(dabs([(0, 20), (40, 20)]), blue)
  canvas.restore([Place.at(0, 0).circle(35, 20, 15)], earlier)
  expect canvas.color_at(30, 20) == earlier.color_at(30, 20)
  expect canvas.color_at(10, 20).red < earlier.color_at(10, 20).red
}
