// A cartoonist's marks for what can't be seen: breath, strain and noise.
import math { pi }
import ./creature { Part }
import ./geometry { Place, Point }
import ./lettering
import ./pens { Pen }
import ./pose { Pose }
import ./runs { Run }
import ./sketch { Sketch, jitter }

const air: Pen = Pen { color: pens.blue, width: 4.5 }

pub fn draw_gasp(edit sketch: Sketch, head: Place) {
  for angle in [-0.75, -0.4, -0.05] {
    sketch.line(head.moved(-5, 28).turned(angle).curve([(-74, 4), (-62, -2), (-48, 0)]), air)
  }
}

pub fn draw_sweat(edit sketch: Sketch, head: Place, drops: Int) {
  for angle in [0.0, -0.28, 0.28].first_items(drops) {
    drop = head.turned(angle).moved(0, -76 - 130 * angle.abs())
    outline = drop.curve([(0, 12), (-7, -3), (0, -11), (7, -3), (0, 12)])
    sketch.shape(outline, pens.blue, pens.detail.scaled(0.8))
  }
}

// Shivers above the middle of its back, or above its first hump.
pub fn draw_trembling(edit sketch: Sketch, posed: Pose) {
  middle = posed.spine.place(posed.distance_at(0.5 / F64(posed.build.humps)))
  reach = 28 + 50 * posed.build.scale * posed.swell
  for y in [-reach, -reach - 13] {
    shiver = middle.moved(0, y).curve([(-30, 3), (-18, -4), (-6, 2), (6, -5), (18, 2), (30, -2)])
    sketch.line(shiver, pens.detail.scaled(0.85))
  }
}

// Rings of sound above and below the stretch that's going off.
pub fn draw_ripples(edit sketch: Sketch, source: Place, scale: F64) {
  pen = Pen { color: pens.orange, width: 6 }
  for ring in 0..3 {
    radius = 22 + 58 * scale + 14 * F64(ring)
    sketch.line(source.arc(radius, radius, -pi / 2 - 0.45, -pi / 2 + 0.45), pen)
    if ring < 2 {
      sketch.line(source.arc(radius - 8, radius - 8, pi / 2 - 0.4, pi / 2 + 0.4), pen)
    }
  }
}

const letters_across = 18

// Writes what has been heard so far across the top of the frame, with the `loud` letters in red.
// When the line is full, its earliest letters scroll away.
pub fn draw_growl(edit sketch: Sketch, parts: [Part], loud: Run, posed: Pose) {
  // It writes the last 18 letters heard, in order, and in red just those that are going off.
  claim lettering.write.calls.size == min(loud.end, 18)
  claim before lettering.write(_, text, _, pen) {
    at = max(loud.end - 18, 0) + lettering.write.calls.size
    0 <= at < parts.size
      and text == "{parts[at].symbol}"
      and (pen.color == pens.red) == (loud.first <= at < loud.end)
  }

  slots = F64(min(parts.size, letters_across))
  spacing = min(58, 530 / slots)
  left = min(posed.spine.place(posed.distance_at(0)).origin.x, 565 - spacing * slots)
  first = max(loud.end - letters_across, 0)
  for slot, part in parts[first..loud.end] {
    is_loud = first + slot >= loud.first
    size = spacing / 8.5 * if is_loud { 1.25 } else { 1.0 }
    baseline = Place.at(left + spacing * (F64(slot) + 0.5), 76 + 5 * (0.9 * F64(slot)).sin())
    pen = Pen { color: if is_loud { pens.red } else { pens.violet }, width: 1.5 + size }
    place = baseline.turned(0.14 * jitter(part.quirk, 2)).scaled(size)
    lettering.write(edit sketch, "{part.symbol}", place, pen)
  }
}

pub fn heart(place: Place) -> List<Point> {
  place.curve([(0, 14), (-15, -3), (-9, -13), (0, -6)])
    + place.curve([(0, -6), (9, -13), (15, -3), (0, 14)])
}

pub fn draw_heart(edit sketch: Sketch, place: Place) {
  sketch.shape(heart(place.turned(-0.3).scaled(1.7)), pens.red, pens.detail.scaled(1.2))
}

pub fn draw_snores(edit sketch: Sketch, head: Place) {
  for (x, y, size) in [(-62.0, -112.0, 4.5), (-34, -144, 6), (6, -176, 8)] {
    snore = Place.at(head.origin.x + x, head.origin.y + y).turned(-0.2).scaled(size)
    lettering.write(edit sketch, "z", snore, air.scaled(1.2))
  }
}
