// A cartoonist's marks for what can't be seen: breath, strain and noise.
import math { pi }
import ./creature { Part }
import ./geometry { Place, Point, fraction, whole }
import ./lettering { Room }
import ./pens { Pen }
import ./pose { Pose }
import ./runs { Run }
import ./sketch { Sketch, jitter }

const air: Pen = Pen { color: pens.blue, width: 4.5 }

pub fn draw_gasp(edit sketch: Sketch, head: Place) {
  for angle in [-0.75, -0.4, -0.05] {
    sketch.line(head.moved(-5, 28).turned(angle).curve([(-74, 4), (-62, -2), (-48, 0)]), air)
  }
}

pub fn draw_sweat(edit sketch: Sketch, head: Place, drops: Int) {
  for angle in [0.0, -0.28, 0.28].first_items(drops) {
    drop = head.turned(angle).moved(0, -76 - 130 * angle.abs())
    outline = drop.curve([(0, 12), (-7, -3), (0, -11), (7, -3), (0, 12)])
    sketch.shape(outline, pens.blue, pens.detail.scaled(0.8))
  }
}

// Shivers above the middle of its back, or above its first hump.
pub fn draw_trembling(edit sketch: Sketch, posed: Pose) {
  middle = posed.spine.place(posed.distance_at(0.5 / F64(posed.build.humps)))
  reach = 28 + 50 * posed.build.scale * posed.swell
  for y in [-reach, -reach - 13] {
    shiver = middle.moved(0, y).curve([(-30, 3), (-18, -4), (-6, 2), (6, -5), (18, 2), (30, -2)])
    sketch.line(shiver, pens.detail.scaled(0.85))
  }
}

// Rings of sound above and below the stretch that's going off.
pub fn draw_ripples(edit sketch: Sketch, source: Place, scale: F64) {
  pen = Pen { color: pens.orange, width: 6 }
  for ring in 0..3 {
    radius = 22 + 58 * scale + 14 * F64(ring)
    sketch.line(source.arc(radius, radius, -pi / 2 - 0.45, -pi / 2 + 0.45), pen)
    if ring < 2 {
      sketch.line(source.arc(radius - 8, radius - 8, pi / 2 - 0.4, pi / 2 + 0.4), pen)
    }
  }
}

const letters_across = 18

fn line_width(slots: Int) -> Int { min(58 * slots, 530) }

// A letter's size is in pixels for each unit of its glyph.
fn letter_size(slots: Int, is_loud: Bool) -> F64 {
  fraction(line_width(slots), slots) / 8.5 * if is_loud { 1.25 } else { 1.0 }
}

// Ink that's below this y is more than 2 pixels from the handwriting, whatever its letters are. The
// lowest is a red comma, whose ink can hang 2.75 units and 6 pixels under a baseline at 81.
pub fn below_growl(letter_count: Size) -> F64 {
  90 + 2.75 * letter_size(min(letter_count, letters_across), true)
}

// The line starts above the neck, or further left if it's long. It's shared out equally, whatever
// the letters are, so that a changed letter doesn't push its neighbors along.
fn room_for(slot: Int, slots: Int, neck_x: Size) -> Room {
  require 0 <= slot < slots <= letters_across
  claim share_start(slot, slots, neck_x) + 2 <= result.left
  claim result.left + 24 <= result.right < share_start(slot + 1, slots, neck_x)

  width = line_width(slots)
  start = min(neck_x, 565 - width)
  margin = width / slots / 12
  Room {
    left: start + slot * width / slots + margin,
    right: start + (slot + 1) * width / slots - 1 - margin,
  }
}

// The first column of a slot's share of the line, which is its room and its margins.
spec fn share_start(slot: Int, slots: Int, neck_x: Int) -> Int {
  width = min(58 * slots, 530)
  min(neck_x, 565 - width) + if slots > 0 { slot * width / slots } else { 0 }
}

fn nib_width(symbol: Char, size: F64, is_loud: Bool) -> F64 {
  usual = 1.5 + size

  // A dot or a dash can't spare a pixel of its height, and only a broader nib makes it taller.
  // A comma has some height of its own, so it needs less.
  if is_loud and symbol == ',' { return usual + 3.5 }
  if lettering.is_flat(symbol) {
    return usual + if is_loud { 7.0 } else { 0.6 }
  }

  // A finer one keeps a wide letter's strokes apart when it's narrowed.
  if symbol is 'm' | 'w' | 'M' | 'W' { 0.85 * usual } else { usual }
}

// Writes what has been heard so far across the top of the frame, with the `loud` letters in red.
// When the line is full, its earliest letters scroll away.
pub fn draw_growl(edit sketch: Sketch, parts: [Part], loud: Run, posed: Pose) {
  // It writes the last 18 letters heard, in order, and in red just those that are going off.
  claim lettering.write_within.calls.size == min(loud.end, 18)
  claim before lettering.write_within(_, symbol, _, pen, _) {
    at = max(loud.end - 18, 0) + lettering.write_within.calls.size
    0 <= at < parts.size
      and symbol == parts[at].symbol
      and (pen.color == pens.red) == (loud.first <= at < loud.end)
  }

  // Each letter's room is inside the frame, with at least 2 bare columns after any earlier one's.
  claim before lettering.write_within(_, _, _, _, given) {
    0 < given.left and given.left + 24 <= given.right < 597
  }

  claim before lettering.write_within(_, _, _, _, given) {
    every lettering.write_within(room: earlier) returned _ { earlier.right + 2 < given.left }
  }

  slots = min(parts.size, letters_across)
  neck_x = whole(posed.spine.place(posed.distance_at(0)).origin.x)
  first = max(loud.end - letters_across, 0)
  for slot, part in parts[first..loud.end] {
    invariant every lettering.write_within(room: earlier) returned _ {
      earlier.right < share_start(slot, slots, neck_x)
    }

    is_loud = first + slot >= loud.first
    room = room_for(slot, slots, neck_x)
    size = letter_size(slots, is_loud)
    baseline = Place.at(room.middle(), 76 + 5 * (0.9 * F64(slot)).sin())
    nib = nib_width(part.symbol, size, is_loud)
    pen = Pen { color: if is_loud { pens.red } else { pens.violet }, width: nib }

    // The extra height makes up for what a finer nib and the fitting can take off.
    place = baseline.turned(0.14 * jitter(part.quirk, 2)).stretched(size, 1.05 * size)
    lettering.write_within(edit sketch, part.symbol, place, pen, room)
  }
}

pub fn heart(place: Place) -> List<Point> {
  place.curve([(0, 14), (-15, -3), (-9, -13), (0, -6)])
    + place.curve([(0, -6), (9, -13), (15, -3), (0, 14)])
}

pub fn draw_heart(edit sketch: Sketch, place: Place) {
  sketch.shape(heart(place.turned(-0.3).scaled(1.7)), pens.red, pens.detail.scaled(1.2))
}

pub fn draw_snores(edit sketch: Sketch, head: Place) {
  for (x, y, size) in [(-62.0, -112.0, 4.5), (-34, -144, 6), (6, -176, 8)] {
    snore = Place.at(head.origin.x + x, head.origin.y + y).turned(-0.2).scaled(size)
    lettering.write(edit sketch, "z", snore, air.scaled(1.2))
  }
}
