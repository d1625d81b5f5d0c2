// What the tests of pictures share.
import ./canvas { Canvas }
import ./geometry { Point, point }

// The pixels in which two pictures of one size differ.
pub fn differences(a: Canvas, b: Canvas) -> List<Point> {
  var found = List<Point>()
  for y in 0..a.height {
    for x in 0..a.width {
      if a.color_at(x, y) != b.color_at(x, y) { found.push(point(F64(x), F64(y))) }
    }
  }

  found
}

// The pixels that have any ink on them.
pub fn inked(picture: Canvas) -> List<Point> {
  differences(picture, Canvas.new(picture.width, picture.height))
}
