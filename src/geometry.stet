// Points, paths and outlines. As in a picture, x runs to the right and y runs down.
import math { tau }
import vectors

pub type Point = vectors.Vec2<F64>

pub fn point(x: F64, y: F64) -> Point { vectors.vec2(x, y) }

// A unit vector. Angles are in radians, clockwise from the x axis.
pub fn heading(angle: F64) -> Point { point(angle.cos(), angle.sin()) }

// How far `step` is along `steps` equal steps, from 0 to 1.
pub fn fraction(step: Int, steps: Int) -> F64 { F64(step) / F64(steps) }

// A local system of coordinates, so that a thing can be drawn once and then put anywhere.
pub data Place { origin: Point, across: Point, down: Point }

pub fn Place.at(x: F64, y: F64) -> Place {
  Place { origin: point(x, y), across: point(1, 0), down: point(0, 1) }
}

pub fn Place.point(self, x: F64, y: F64) -> Point { @origin + @across * x + @down * y }
pub fn Place.moved(self, x: F64, y: F64) -> Place { Place { ..self, origin: @point(x, y) } }
pub fn Place.scaled(self, factor: F64) -> Place { @stretched(factor, factor) }

// A negative factor makes a mirror image.
pub fn Place.stretched(self, x: F64, y: F64) -> Place {
  Place { origin: @origin, across: @across * x, down: @down * y }
}

pub fn Place.turned(self, angle: F64) -> Place {
  turn = heading(angle)
  Place {
    origin: @origin,
    across: @across * turn.x + @down * turn.y,
    down: @down * turn.x - @across * turn.y,
  }
}

// Straight lines from corner to corner.
pub fn Place.path(self, corners: [(F64, F64)]) -> List<Point> {
  corners.map(((x, y)) => @point(x, y))
}

// A smooth line through the points.
pub fn Place.curve(self, through: [(F64, F64)]) -> List<Point> { smooth(@path(through)) }

// A smooth outline through the points, and back to the first.
pub fn Place.blob(self, through: [(F64, F64)]) -> List<Point> {
  knots = @path(through)
  var outline = List<Point>()
  for at in 0..knots.size {
    add_spline(edit outline, List.filled_by(4, k => knots[(at + k - 1).floor_mod(knots.size)]))
  }

  outline
}

// Part of an ellipse around the origin, from one angle to another.
pub fn Place.arc(self, radius_x: F64, radius_y: F64, from: F64, to: F64) -> List<Point> {
  List.filled_by(41, step => {
    turn = heading(from + (to - from) * fraction(step, 40))
    @point(radius_x * turn.x, radius_y * turn.y)
  })
}

pub fn Place.oval(self, x: F64, y: F64, radius_x: F64, radius_y: F64) -> List<Point> {
  var outline = @moved(x, y).arc(radius_x, radius_y, -1, tau - 1)
  _ = outline.pop()
  outline
}

pub fn Place.circle(self, x: F64, y: F64, radius: F64) -> List<Point> {
  @oval(x, y, radius, radius)
}

pub fn smooth(knots: [Point]) -> List<Point> {
  last = knots.size - 1
  var line = List<Point>()
  for at in 0..last {
    add_spline(edit line, List.filled_by(4, k => knots[(at + k - 1).clamp(0, last)]))
  }

  line.push(knots[last])
  line
}

// Adds the Catmull-Rom spline between the middle two of four knots, without its last point.
fn add_spline(edit line: List<Point>, knots: [Point]) {
  [a, b, c, d] = knots else panic("a spline has four knots")
  for step in 0..8 {
    t = fraction(step, 8)
    cubic = (b - c) * 3 + d - a
    square = a * 2 - b * 5 + c * 4 - d
    line.push(b + ((cubic * t + square) * t + c - a) * (t / 2))
  }
}

// Adds points to a line until none is more than `step` from the next.
pub fn subdivide(line: [Point], step: F64) -> List<Point> {
  var fine = copy line.first_items(1)
  for at in 1..line.size {
    pieces = whole(((line[at] - line[at - 1]).length() / step).ceil())
    for piece in 1..=pieces {
      fine.push(line[at - 1].mix(line[at], fraction(piece, pieces)))
    }
  }

  fine
}

// Rounds down.
pub fn whole(x: F64) -> Int {
  x.floor().to_int() else panic("a drawing's numbers are finite")
}

pub data Span { from: F64, to: F64 }

// The stretches of the level line at `y` that are inside any of the outlines, from left to right.
pub fn spans(outlines: [List<Point>], y: F64) -> List<Span> {
  var crossings = List<(F64, Int)>()
  for outline in outlines {
    var own = List<(F64, Int)>()
    var previous = outline.last() else continue
    for next in outline {
      if (previous.y <= y) != (next.y <= y) {
        x = previous.x + (next.x - previous.x) * (y - previous.y) / (next.y - previous.y)
        own.push((x, if previous.y <= y { 1 } else { -1 }))
      }

      previous = next
    }

    // Counting turns, and not just crossings, keeps an outline solid where it folds over itself.
    for span in covered(own) { crossings.extend([(span.from, 1), (span.to, -1)]) }
  }

  covered(crossings)
}

// Each crossing changes a count. Returns the spans in which that count isn't zero.
fn covered(take crossings: List<(F64, Int)>) -> List<Span> {
  crossings.sort_by(crossing => crossing.0)
  var found = List<Span>(), count = 0, from = 0.0
  for (x, change) in crossings {
    if count == 0 { from = x }
    count += change
    if count == 0 { found.push(Span { from, to: x }) }
  }

  found
}

pub data Bounds { low: Point, high: Point }

pub fn bounds(outlines: [List<Point>]) -> Bounds {
  var low = point(F64.infinity(), F64.infinity()), high = -low
  for outline in outlines {
    for corner in outline {
      low = low.min(corner)
      high = high.max(corner)
    }
  }

  Bounds { low, high }
}

pub fn Bounds.has(self, spot: Point) -> Bool {
  @low.x <= spot.x <= @high.x and @low.y <= spot.y <= @high.y
}

// Where a spot in these bounds ends up, when they're stretched and moved onto the others.
pub fn Bounds.carry(self, spot: Point, onto: Bounds) -> Point {
  (offset, size) = (spot - @low, @high - @low)
  share = point(share_of(offset.x, size.x), share_of(offset.y, size.y))
  onto.low + (onto.high - onto.low) * share
}

// What has no length, such as a dot, goes in the middle.
fn share_of(offset: F64, length: F64) -> F64 {
  if length > 0 { offset / length } else { 0.5 }
}
