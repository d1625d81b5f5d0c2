import random
import ./canvas { Canvas }
import ./geometry { Point }
import ./helpers { grown, inked, mash, split_into_letters }
import ./runs { Run }
import ./scenes

const symbols = "abcdefghijklmnopqrstuvwxyzABCDEFGHIJKLMNOPQRSTUVWXYZ0123456789?!.,-й"

// The top of a frame, with nothing on it.
fn strip(wobble: u64) -> Sketch { Sketch.new(600, 120, wobble) }

fn written(parts: [Part], loud: Run?, wobble: u64) -> Canvas {
  var sketch = strip(wobble)
  draw(edit sketch, parts, Pose { ..scenes.pose_in(:mortified(0), parts.size), sounding: loud })
  sketch.canvas
}

// The bounds of each letter's ink, however faint.
fn letter_boxes(picture: Canvas) -> List<Bounds> {
  split_into_letters(inked(picture)).map(ink => geometry.bounds([ink]))
}

fn pixels_in(box: Bounds) -> Point { box.high - box.low + point(1, 1) }

// The width and height of each letter, when all are red or all are violet.
fn sizes(parts: [Part], is_red: Bool, wobble: u64) -> List<Point> {
  loud: Run? = if is_red { Run { first: 0, end: parts.size } } else { none }
  boxes = letter_boxes(written(parts, loud, wobble))
  expect boxes.size == parts.size
  boxes.map(pixels_in)
}

fn parts_of(typed: Str, seed: u64) -> List<Part> { grown(typed, seed).parts }

fn random_parts(count: Size, seed: u64) -> List<Part> {
  var rng = random.new(seed +% u64(count))
  parts_of(mash(symbols, count, edit rng), seed)
}

fn check_apart_and_whole(parts: [Part], loud: Run?, wobble: u64) {
  boxes = letter_boxes(written(parts, loud, wobble))
  expect boxes.size == min(loud?.end else parts.size, 18)

  // The ruling takes the frame's last columns.
  inside = Bounds { low: point(1, 1), high: point(596, 109) }
  expect boxes.all(box => inside.has(box.low) and inside.has(box.high))
  expect boxes.all(box => box.high.y + 2 < bottom(parts.size))
}

test "no letter touches its neighbors or the frame, in red or violet" {
  set_time_limit(120s)
  count = each(1, 9, 13, 18)
  for seed, symbol in symbols.char_list() {
    parts = parts_of("{symbol}".repeat(count), u64(seed))
    check_apart_and_whole(parts, Run { first: count / 2, end: count }, u64(seed))
  }
}

// The sixth letter is on the crest of the line.
test "a leaning red capital stays below the top of the frame" {
  for seed in 0..200 {
    check_apart_and_whole(parts_of("WWWWWW", u64(seed)), Run { first: 5, end: 6 }, u64(seed))
  }
}

// The third is in its trough.
test "a red comma stays in the handwriting's band" {
  for seed in 0..200 {
    check_apart_and_whole(parts_of(",,,", u64(seed)), Run { first: 2, end: 3 }, u64(seed))
  }
}

// Up to a growl that has more letters to a frame than the line can hold.
type GrowlLength = Int where 1 <= it <= 600

test "whatever is typed, its letters are apart and whole" (
  count: GrowlLength,
  seed: u64,
  frame: u8,
) {
  // One past the growl's last run, nothing is going off.
  growl = runs.split(count, 29)
  check_apart_and_whole(random_parts(count, seed), growl.get(Int(frame) % (growl.size + 1)), seed)
}

type Slots = Int where 1 <= it <= 18

test "an m is wider than an n, a w than a v, and a W than a V" (
  count: Slots,
  seed: u64,
  is_red: Bool,
) {
  for (wide, narrow) in [("m", "n"), ("w", "v"), ("W", "V")] {
    wides = sizes(parts_of(wide.repeat(count), seed), is_red, seed)
    narrows = sizes(parts_of(narrow.repeat(count), seed), is_red, seed)
    expect wides.all(one => narrows.all(other => one.x > other.x))
  }
}

// How tall a letter was before letters had to fit a room.
fn unfitted_height(parts: [Part], slot: Int, is_red: Bool, wobble: u64) -> F64 {
  posed = scenes.pose_in(:mortified(0), parts.size)
  spacing = min(58, 530 / F64(parts.size))
  left = min(posed.spine.place(posed.distance_at(0)).origin.x, 565 - spacing * F64(parts.size))
  size = spacing / 8.5 * if is_red { 1.25 } else { 1.0 }
  baseline = Place.at(left + spacing * (F64(slot) + 0.5), 76 + 5 * (0.9 * F64(slot)).sin())
  place = baseline.turned(0.14 * jitter(parts[slot].quirk, 2)).scaled(size)
  pen = Pen { color: pens.violet, width: 1.5 + size }
  var sketch = strip(wobble)
  lettering.write(edit sketch, "{parts[slot].symbol}", place, pen)
  pixels_in(geometry.bounds([inked(sketch.canvas)])).y
}

fn check_heights(parts: [Part], seed: u64) {
  // It's violet in a later frame, which has another wobble.
  (red, violet) = (sizes(parts, true, seed), sizes(parts, false, seed +% 1))
  for slot in 0..parts.size {
    expect red[slot].y > violet[slot].y
    expect 5 * red[slot].y >= 4 * unfitted_height(parts, slot, true, seed)
    expect 5 * violet[slot].y >= 4 * unfitted_height(parts, slot, false, seed +% 1)
  }
}

test "a letter keeps four fifths of its height, and is taller in red" (count: Slots, seed: u64) {
  set_time_limit(120s)
  check_heights(random_parts(count, seed), seed)
}

// These seeds are the hardest of 3,000: each fails with a nib or a height that's a little less.
test "the lowest letters keep their heights, where the wobble and the pressure are against them" {
  seed = u64(each(192, 390, 659, 775, 870, 996, 1751))
  check_heights(parts_of(".,-йmw".repeat(each(1..4)), seed), seed)
}
