// The growl, written out across the top of a frame as it's heard.
import ./creature { Part }
import ./geometry { Bounds, Place, fraction, point, whole }
import ./lettering { glyph }
import ./pens { Pen }
import ./pose { Pose }
import ./sketch { Sketch, ink_reach, jitter }

const letters_across = 18

// The letters stand on a line that waves this far above and below this y.
const baseline_y = 76.0
const baseline_wave = 5.0

// Writes what has been heard so far, with the letters that are going off in red. If none is, the
// growl is over, and all of it has been heard. When the line is full, its earliest letters scroll
// away.
pub fn draw(edit sketch: Sketch, parts: [Part], posed: Pose) {
  // It writes the last 18 letters heard, in order, and in red just those that are going off.
  claim write_within.calls.size == min(letters_heard(parts, posed), 18)
  claim before write_within(_, symbol, _, pen, _) {
    at = max(letters_heard(parts, posed) - 18, 0) + write_within.calls.size
    0 <= at < parts.size
      and symbol == parts[at].symbol
      and (pen.color == pens.red) == (posed.sounding is some(loud) and loud.first <= at < loud.end)
  }

  // Each letter's room is inside the frame, with at least 2 bare columns after any earlier one's.
  claim before write_within(_, _, _, _, given) {
    0 < given.left and given.left + 24 <= given.right < 597
  }

  claim before write_within(_, _, _, _, given) {
    every write_within(room: earlier) returned _ { earlier.right + 2 < given.left }
  }

  slots = min(parts.size, letters_across)
  neck_x = whole(posed.spine.place(posed.distance_at(0)).origin.x)
  heard = posed.sounding?.end else parts.size
  first = max(heard - letters_across, 0)
  for slot, part in parts[first..heard] {
    invariant every write_within(room: earlier) returned _ {
      earlier.right < share_start(slot, slots, neck_x)
    }

    is_loud = posed.sounding is some(loud) and first + slot >= loud.first
    room = room_for(slot, slots, neck_x)
    size = letter_size(slots, is_loud)
    baseline = Place.at(room.middle(), baseline_y + baseline_wave * (0.9 * F64(slot)).sin())
    nib = nib_width(part.symbol, size, is_loud)
    pen = Pen { color: if is_loud { pens.red } else { pens.violet }, width: nib }

    // The extra height makes up for what a finer nib and the fitting can take off.
    place = baseline.turned(0.14 * jitter(part.quirk, 2)).stretched(size, 1.05 * size)
    write_within(edit sketch, part.symbol, place, pen, room)
  }
}

spec fn letters_heard(parts: [Part], posed: Pose) -> Int {
  if posed.sounding is some(loud) { loud.end } else { parts.size }
}

// Ink that's below this y is more than 2 pixels from the handwriting, whatever its letters are.
pub fn bottom(letter_count: Size) -> F64 {
  // A red comma hangs lowest. Its tail and its nib reach 2.75 units under the baseline. The part of
  // that nib that doesn't grow with the letter, and the wobble, add 6 pixels.
  (comma_units, comma_pixels, bare_pixels) = (2.75, 6.0, 3.0)
  size = letter_size(min(letter_count, letters_across), true)
  baseline_y + baseline_wave + comma_pixels + bare_pixels + comma_units * size
}

fn line_width(slots: Int) -> Int { min(58 * slots, 530) }

// A letter's size is in pixels for each unit of its glyph.
fn letter_size(slots: Int, is_loud: Bool) -> F64 {
  fraction(line_width(slots), slots) / 8.5 * if is_loud { 1.25 } else { 1.0 }
}

// The columns of pixels that one letter may ink, from `left` to `right` inclusive.
data Room { left: Int, right: Int }

fn Room.middle(self) -> F64 { F64(@left + @right) / 2 }

// The line starts above the neck, or further left if it's long. It's shared out equally, whatever
// the letters are, so that a changed letter doesn't push its neighbors along.
fn room_for(slot: Int, slots: Int, neck_x: Size) -> Room {
  require 0 <= slot < slots <= letters_across
  claim share_start(slot, slots, neck_x) + 2 <= result.left
  claim result.left + 24 <= result.right < share_start(slot + 1, slots, neck_x)

  width = line_width(slots)
  start = min(neck_x, 565 - width)
  margin = width / slots / 12
  Room {
    left: start + slot * width / slots + margin,
    right: start + (slot + 1) * width / slots - 1 - margin,
  }
}

// The first column of a slot's share of the line, which is its room and its margins.
spec fn share_start(slot: Int, slots: Int, neck_x: Int) -> Int {
  width = min(58 * slots, 530)
  min(neck_x, 565 - width) + if slots > 0 { slot * width / slots } else { 0 }
}

// How a letter is written, where that differs from the rest.
data Style {
  share_of_room: F64 = 1,  // how much of its room's width it may fill
  share_of_nib: F64 = 1,   // how much of the usual nib's width it gets
  red_extra: F64 = 0,      // pixels that are added to that nib in red
  violet_extra: F64 = 0,   // and in violet
  is_flat: Bool = false,   // whether it owes most of its height to the pen and the wobble
}

table style_of(symbol: Char) -> Style {
  // A finer nib keeps a wide letter's strokes apart when it's narrowed.
  'm' or 'w' or 'M' or 'W' => Style { share_of_nib: 0.85 }
  // Their narrow twins may not fill a room, or in a tight one they'd be equally wide.
  'n' or 'v' or 'N' or 'V' => Style { share_of_room: 0.78 }
  // A dot or a dash can't spare a pixel of its height, and only a broader nib makes it taller.
  '.' or '-'               => Style { is_flat: true, red_extra: 7, violet_extra: 0.6 }
  // A comma has some height of its own, so it needs less.
  ','                      => Style { is_flat: true, red_extra: 3.5, violet_extra: 0.6 }
  else                     => Style {}
}

fn nib_width(symbol: Char, size: F64, is_loud: Bool) -> F64 {
  style = style_of(symbol)
  style.share_of_nib * (1.5 + size) + if is_loud { style.red_extra } else { style.violet_extra }
}

// Writes one letter on the place's baseline, in the middle of its room. It's narrowed if it's too
// wide for that, and lowered if it would reach the top of the paper.
fn write_within(edit sketch: Sketch, symbol: Char, place: Place, pen: Pen, room: Room) {
  (_, lines) = glyph(symbol, place.moved(-glyph(symbol, place).0 / 2, 0))
  if lines.is_empty() { return }

  style = style_of(symbol)

  // It's fitted after it has wobbled, so no room has to be set aside for that.
  wobbly = lines.map(line => sketch.wobbled(line))
  drawn = geometry.bounds(wobbly)
  meant = if style.is_flat { drawn } else { geometry.bounds(lines) }
  widest = (F64(room.right - room.left + 2) - 2 * ink_reach(pen)) * style.share_of_room
  half = min(meant.high.x - meant.low.x, widest) / 2
  drop = max(1 + ink_reach(pen) - meant.low.y, 0)
  fitted = Bounds {
    low: point(room.middle() - half, meant.low.y + drop),
    high: point(room.middle() + half, meant.high.y + drop),
  }

  for line in wobbly { sketch.ink(line.map(spot => drawn.carry(spot, fitted)), pen) }
}
