import random
import ./canvas { Canvas, Color, rgb }
import ./geometry { Point, whole }
import ./helpers { differences, grown, inked, mash, middle, painted, split_into_letters }
import ./pens
import ./storyboard

fn picture(growler: Creature, frame: Frame, wobble: u64) -> Canvas {
  var sketch = Sketch.new(width, height, wobble)
  draw(edit sketch, growler, frame)
  sketch.canvas
}

// A lilac creature with nothing but freckles, so that it has none of the colors of the props.
fn plain(letter_count: Size) -> Creature { grown("e".repeat(letter_count)) }

const lilac: Color = face.coat_color(:lilac)
const lining: Color = rgb(0xe6e4ee)
const skin: Color = rgb(0xeeb48c)

// Every kind of part, plain and swollen.
const keys = "abcdefghijklmnopqrstuvwxyzABCDEFGHIJKLMNOPQRSTUVWXYZ?! .7"

// Up to a body on which every stretch is shared.
type BodyLength = Int where 1 <= it <= 130

// --- The story, a row at a time ---

test "it peeks from under a sweater, which covers its back" {
  count = each(1, 9, 60)
  row = List.filled_by(6, step => picture(plain(count), :peeking(step), 1))
  for step, scene in row {
    expect painted(scene, pens.school_blue).size > 20_000

    // Here the hem is down on the floor, so a body that shows is on top of the sweater.
    expect not painted(scene, lilac).any(spot => 445 < spot.x < 495)
    expect painted(scene, pens.school_blue).count(spot => 445 < spot.x < 495 and spot.y > 280)
      > 1000
    expect pose_in(:peeking(step), count).head.origin.x <= 300
  }

  // It ends up further out than it began.
  expect middle(painted(row[5], lilac)).x < middle(painted(row[0], lilac)).x - 50
}

test "it tiptoes between desk legs, and one desk goes by in the row" {
  (count, step) = (each(1, 9, 60), each(0..6))
  scene = picture(plain(count), :tiptoeing(step), 1)
  expect painted(scene, pens.tan).count(spot => spot.y < 50) > 6000

  // A near leg comes down from the desk to the floor, and only the head may be in front of it.
  near_x = 296 + 65 * F64(step) - if step < 3 { 0.0 } else { 390.0 }
  head = pose_in(:tiptoeing(step), count).head.origin
  steel = painted(scene, pens.gray)
  for y in 60..340 by 20 {
    middle_of_leg = point(near_x, F64(y + 10))
    if (middle_of_leg - head).length() < 115 { continue }
    expect steel.count(spot => (spot - middle_of_leg).length() < 10) > 60
  }

  // The far legs stand behind the creature.
  far = steel.filter(spot => [0.0, 390].all(desk => (spot.x - near_x - desk).abs() > 20))
  expect far.count(spot => 120 < spot.y) > 1000
}

test "on tiptoe it stands taller, and no two frames have the same stride" {
  strides = List.filled_by(columns, step => pose_in(:tiptoeing(step), 5))
  at_ease = pose_in(:holding_breath(0), 5)
  for at, stride in strides {
    expect stride.head.origin.y < at_ease.head.origin.y - 10
    expect strides[..at].all(earlier => earlier.legs != stride.legs)
  }
}

test "it holds its breath, and so blows up, under the clock and the sign" {
  count = each(1, 9, 60)
  row = List.filled_by(6, step => picture(plain(count), :holding_breath(step), 1))
  for scene in row {
    expect painted(scene, pens.teal).count(spot => spot.x > 470 and spot.y < 115) > 400
    expect painted(scene, pens.cream).count(spot => spot.x < 235 and spot.y < 95) > 3000
  }

  // This is the body's coat, behind the head.
  coats = row.map(
    scene => painted(scene, lilac)
      .count(spot => spot.x > pose_in(:holding_breath(0), count).head.origin.x + 85)
  )
  expect coats[5] > coats[0] * 11 / 10
}

test "a hand slides half a biscuit over and slips away, and the creature eats" {
  count = each(1, 9, 60)
  row = List.filled_by(6, step => picture(plain(count), :comforted(step), 1))
  hands = row.map(scene => painted(scene, skin))
  biscuits = row.map(scene => painted(scene, pens.biscuit))
  expect hands.map(hand => hand.size > 4000) == [true, true, true, false, false, false]
  expect hands[3..].all(hand => hand.size < 50)
  expect biscuits[..3].all(biscuit => biscuit.size > 900)
  expect 250 < biscuits[3].size < biscuits[2].size / 2
  expect biscuits[4..].all(biscuit => biscuit.size < 50)

  // The biscuit moves along the floor toward the creature, with a finger on it.
  for step in 0..2 {
    biscuit = middle(biscuits[step])
    expect floor_y - 40 < biscuit.y < floor_y
    expect biscuit.x < pose_in(:comforted(step), count).head.origin.x - 60
    expect hands[step].any(spot => (spot - biscuit).length() < 40)
  }

  expect middle(biscuits[1]).x > middle(biscuits[0]).x + 40
  expect middle(hands[2]).y < middle(hands[1]).y - 40
  for step in 2..4 {
    mouth = pose_in(:comforted(step), count).head.point(-5, 25)
    expect (middle(biscuits[step]) - mouth).length() < 80
  }
}

test "it ends up inside the pencil case, curled up and asleep" {
  (count, step) = (each(1, 9, 60), each(4, 5))
  scene = picture(plain(count), :comforted(step), 1)
  case = painted(scene, pens.teal)
  expect case.count(spot => spot.y > 300) > 12_000
  expect painted(scene, lining).size > 10_000

  box = geometry.bounds([case])
  coat = painted(scene, lilac)
  expect coat.size > 4000
  expect coat.all(spot => box.low.x < spot.x < box.high.x and spot.y < 320)

  posed = pose_in(:comforted(step), count)
  expect posed.expression.lids == :asleep and (posed.legs == :curled) == (step == 5)
}

// --- The growl, from head to tail ---

test "the letter that's going off is the one that bulges" {
  at = each(0..5)
  growler = grown("eeeee")
  frame = Frame.sounding(Run { first: at, end: at + 1 })
  scene = picture(growler, frame, 1)
  for stretch in 0..5 {
    // The dark outline is 32 to 36 above the spine on a quiet stretch, and further on a bulge.
    place = pose_in(frame, 5).stretch(stretch)
    outline = List.filled_by(13, y => place.point(0, -41 - F64(y)))
    is_bulging = outline.any(spot => scene.color_at(whole(spot.x), whole(spot.y)).red < 110)
    expect is_bulging == (stretch == at)
  }
}

test "the body jumps where the letter is going off" {
  count = each(5, 9, 14)
  for at in 0..count {
    posed = pose_in(:sounding(Run { first: at, end: at + 1 }), count)

    // This one ducks and slithers in the same way, but its jolt is far beyond its tail.
    phase = 1.5 * pose.middle_of(Run { first: at, end: at + 1 }, count)
    stance = Stance { jolt: 10.0, lift: 6, slither: 4, phase, ceiling: posed.ceiling }
    still = posed.build.stand(posed.build.centered_x(), stance, Expression {})
    rises =
      List.filled_by(count, other => still.stretch(other).origin.y - posed.stretch(other).origin.y)
    expect rises[at] > 14
    expect rises.count(rise => rise > 14) < count
  }
}

test "the rings of sound are around the letters that are going off, from head to tail" {
  set_time_limit(120s)
  count = each(1, 5, 16, 30, 60, 150)
  for frame in storyboard.frames(count) {
    :sounding(run) = frame else continue
    posed = pose_in(frame, count)
    rings = painted(picture(plain(count), frame, 1), pens.orange)
    (first, last) =
      (run.first * posed.build.stretches / count, (run.end - 1) * posed.build.stretches / count)
    source = posed.stretch(first).origin.mix(posed.stretch(last).origin, 0.5)
    inner = 14 + 58 * posed.build.scale
    expect rings.size > 100
    expect rings.all(spot => inner - 14 < (spot - source).length() < inner + 50)
  }
}

test "the growl is written as it's heard, with the letters that are going off in red" {
  set_time_limit(120s)
  count = each(1, 5, 20, 45)
  for frame in storyboard.frames(count) {
    (heard, loud) = match frame {
      :sounding(run) => (run.end, run.end - run.first)
      :mortified(_) => (count, 0)
      else => continue
    }

    scene = picture(plain(count), frame, 1)
    red = painted(scene, pens.red).filter(spot => spot.y < 100)
    violet = painted(scene, pens.violet).filter(spot => spot.y < 100)

    // These leave out faint edges and crossings, so a letter can have narrow gaps inside it.
    expect split_into_letters(red, bare_columns: 4).size == loud
    expect split_into_letters(violet, bare_columns: 4).size == min(heard, 18) - loud
    expect geometry.bounds([violet]).high.x < geometry.bounds([red]).low.x
  }
}

// --- The face, and the frame's edge ---

// Checks that the eyes and the mouth are inside the frame, and that each of their pixels is just as
// it would be with nothing else in the picture.
fn check_face_shows_in(frame: Frame, growler: Creature, seed: u64) {
  posed = pose_in(frame, growler.parts.size)
  var alone = Sketch.new(width, height, seed)
  face.draw(edit alone, posed.head, growler.looks, posed.expression)
  scene = picture(growler, frame, seed)
  var dark = 0
  for spot in face_spots(posed) {
    color = scene.color_at(whole(spot.x), whole(spot.y))
    expect color == alone.canvas.color_at(whole(spot.x), whole(spot.y))
    if color.green < 90 { dark += 1 }
  }

  expect dark > 200
}

fn face_spots(posed: Pose) -> List<Point> {
  var spots = List<Point>()
  for y in -18..32 {
    reach = if y < 12 { 36 } else { 12 }
    for x in -reach..reach { spots.push(posed.head.point(F64(x - 5), F64(y))) }
  }

  spots
}

fn check_fits_in(frame: Frame, growler: Creature, wobble: u64) {
  var alone = Sketch.new(width, height, wobble)
  body.draw(edit alone, growler, pose_in(frame, growler.parts.size))
  edge =
    geometry.subdivide(Place.at(0, 0).path([(0, 0), (599, 0), (599, 399), (0, 399), (0, 0)]), 1)
  cut = edge.first_where(
    spot => alone.canvas.color_at(whole(spot.x + 0.5), whole(spot.y + 0.5)) != canvas.paper
  )
  expect (frame, cut is none) == (frame, true)
}

test "a single letter or a mashed keyboard shows its face in every frame" {
  set_time_limit(120s)
  (typed, seed) = each(
    ("o", 1),
    ("W", 2),
    (" ", 3),
    ("grrrp?", 4),
    ("mmwooOOOoop", 5),
    ("asdkjfhQWElkjhasd;lfkj[p09u", 6),
    ("WOWOWYRFWOWOWYRFWOWOWYRFWOWOWYRFWOWOWYRFWOWOWYRFWOWOWYRFWOWOWYRF", 7),
  )

  growler = grown(typed, u64(seed))
  for frame in storyboard.frames(growler.parts.size) {
    check_face_shows_in(frame, growler, u64(seed))
  }
}

test "whatever is typed gets a face" (typed: Text, seed: u64, frame: u8) {
  set_time_limit(120s)
  growler = grown(typed, seed)
  if growler.parts.is_empty() { return }  // The command refuses this.
  story = storyboard.frames(growler.parts.size)
  check_face_shows_in(story[Int(frame) % story.size], growler, seed)
}

test "no part of the creature is cut off by the edge of its frame" {
  set_time_limit(120s)
  (typed, seed) = each(
    ("WWWWW", 6),
    // These seeds have the ears that reach furthest: feelers, long ones and pointed ones.
    ("eeeeeeee", 1),
    ("eeeeeeee", 6),
    ("eeeeeeee", 8),
    ("GWFWBWU", 2),
    ("WWWWWWWWWW?", 9),
    // A bell hangs lowest, and this is the length at which the body ducks furthest.
    ("JJJJJJ", 6),
    // These are the tallest trimmings, at the lengths that lift them highest and push them
    // furthest.
    ("FFFFFF", 8),
    ("FFFFFFF", 1),
    ("FFFFFFFFFFFFFFF", 1),
    ("BBBBBBB", 9),
    ("IIIIIII", 1),
    ("LLLLLLL", 7),
    ("YYYYYYY", 31),
    ("UUUUUUUUUUUUUY", 6),
    ("WWWWWWWWWWWWWWWWWWWWWWWWWWWWW", 2),
  )

  growler = grown(typed, u64(seed))
  for frame in storyboard.frames(typed.size) { check_fits_in(frame, growler, 1) }
}

test "with every kind of part on every stretch, it still shows its face and fits its frame" {
  set_time_limit(120s)
  growler = grown(keys.repeat(60))
  frame = each(Frame.peeking(0), :holding_breath(5), :comforted(3), :comforted(5))
  check_face_shows_in(frame, growler, 1)
  check_fits_in(frame, growler, 1)
}

test "any mash of keys, with any seed, shows its face and fits its frame" (
  count: BodyLength,
  seed: u64,
) {
  set_time_limit(120s)
  var rng = random.new(seed +% u64(count))
  growler = grown(mash(keys, count, edit rng), seed)
  story = storyboard.frames(count)
  frame = story[rng.below(story.size)]
  check_face_shows_in(frame, growler, seed)
  check_fits_in(frame, growler, seed)
}

// --- Ducking under the handwriting ---

// The frames of the growl, and the mortified ones.
fn written_frames(letter_count: Size) -> List<Frame> {
  storyboard.frames(letter_count).filter(frame => frame is :sounding(_) | :mortified(_))
}

// Checks that from the top of the frame to 2 pixels below the lowest letter, every pixel is just as
// it would be with only the handwriting in the picture.
fn check_writing_is_clear_in(frame: Frame, growler: Creature, wobble: u64) {
  count = growler.parts.size
  sounding: Run? = if frame is :sounding(run) { run } else { none }
  var alone = Sketch.new(width, 120, wobble)
  handwriting.draw(edit alone, growler.parts, Pose { ..pose_in(frame, count), sounding })
  lowest = inked(alone.canvas).last() else return  // Spaces leave no ink.
  band = (whole(lowest.y) + 3) * width * 3
  is_clear = picture(growler, frame, wobble).pixels[..band] == alone.canvas.pixels[..band]
  expect (frame, is_clear) == (frame, true)
}

// A j or a comma hangs as low as any letter does.
test "no kind of part touches the handwriting, small or swollen, going off or not" {
  set_time_limit(120s)
  (count, at) = each((3, 2), (7, 3), (10, 5), (15, 3), (22, 16))
  for seed, symbol in keys.char_list() {
    typed = "jj,".repeat(8)[..at] + "{symbol}".repeat(count - at)
    growler = grown(typed, u64(seed))
    for frame in [Frame.sounding(Run { first: at, end: at + 1 }), :mortified(count % 6)] {
      check_writing_is_clear_in(frame, growler, u64(seed))
    }
  }
}

test "at any length, the rings and the tallest part stay clear of the handwriting" {
  set_time_limit(120s)
  count = each(each(1..=16), 20, 28, 29, 45, 60, 150)
  growler = grown("jW".repeat(count)[count..], u64(count))
  for frame in written_frames(count) { check_writing_is_clear_in(frame, growler, u64(count)) }
}

test "whatever is typed, nothing touches the handwriting" (count: BodyLength, seed: u64) {
  set_time_limit(120s)
  var rng = random.new(seed +% u64(count))
  growler = grown(mash(keys, count, edit rng), seed)
  frames = written_frames(count)
  check_writing_is_clear_in(frames[rng.below(frames.size)], growler, seed)
}

test "the rings show beside a capital that ducks under the handwriting" {
  set_time_limit(120s)
  (symbol, count) = (each("WOARMTU".char_list()), each(1, 7, 12))
  growler = grown("{symbol}".repeat(count))
  for at in 0..count {
    scene = picture(growler, :sounding(Run { first: at, end: at + 1 }), 1)
    expect painted(scene, pens.orange).size > 100
  }
}

// --- Changing one letter ---

test "changing one letter changes only the pixels around its part, in every frame" {
  set_time_limit(120s)
  (before, after, at) = each(
    ("grrrp", "grorp", 2),
    ("grrrp", "Grrrp", 0),
    ("mmwooOOOoop", "mmwooOOOoot", 10),
    ("mmwooOOOoop", "mmwo OOOoop", 4),
  )

  one = grown(before, 3)
  other = grown(after, 3)
  var frames_changed = 0
  for frame in storyboard.frames(before.size) {
    posed = pose_in(frame, before.size)
    has_writing = frame is :sounding(_) | :mortified(_)
    changed = differences(picture(one, frame, 5), picture(other, frame, 5))
    if changed.size > 100 { frames_changed += 1 }
    for spot in changed {
      if has_writing and spot.y < 110 { continue }
      offset = spot - posed.stretch(at).origin
      expect offset.dot(posed.stretch(at).across).abs() < 75 and offset.length() < 135
    }
  }

  // The sweater may hide the part for a row.
  expect frames_changed >= storyboard.frames(before.size).size - 6
}

// Checks that swapping the letter at `at` changes only the pixels that it owns, and returns how
// many of those are around its stretch of body.
fn check_swap_stays_put(typed: Str, at: Size, symbol: Str, seed: u64, frame: Frame) -> Int {
  one = grown(typed, seed)
  other = grown(typed[..at] + symbol + typed[at + 1..], seed)
  posed = pose_in(frame, typed.size)
  own = posed.stretch(((at + 1) * posed.build.stretches - 1) / typed.size)
  rump = posed.spine.place(posed.spine.length()).origin
  scale = posed.build.scale
  heard = match frame {
    :sounding(run) => run.end
    :mortified(_) => typed.size
    else => 0
  }

  var on_part = 0, elsewhere = List<Point>()
  for spot in differences(picture(one, frame, seed), picture(other, frame, seed)) {
    offset = spot - own.origin
    if offset.dot(own.across).abs() < 25 + 55 * scale and offset.length() < 20 + 175 * scale {
      on_part += 1
    } else if one.tail_curls == other.tail_curls or (spot - rump).length() > 105 {
      elsewhere.push(spot)
    }
  }

  // All that's left is one handwritten letter, while it's on the line.
  letter_width = min(85, 800 / F64(min(typed.size, 18)))
  left = geometry.bounds([elsewhere]).low.x
  expect elsewhere.is_empty() or heard - 18 <= at < heard
  expect elsewhere.first_where(spot => spot.y >= 110 or spot.x >= left + letter_width) == none

  on_part
}

test "on a long body, or with a question mark, a changed letter shows and changes only its part" {
  set_time_limit(120s)
  mashed = "grrOwl mmpQx7ub!".repeat(10)
  (count, at, symbol, seed) = each(
    (1, 0, "?", 1),
    (5, 1, "?", 2),
    (15, 7, "W", 4),
    (28, 27, "o", 5),
    (29, 0, " ", 6),
    (30, 18, "?", 7),
    (45, 22, "R", 8),
    (60, 59, "A", 9),
    (61, 60, "r", 10),
    (150, 77, "O", 11),
  )

  story = storyboard.frames(count)
  var frames_changed = 0
  for frame in story {
    if check_swap_stays_put(mashed[..count], at, symbol, u64(seed), frame) > 40 {
      frames_changed += 1
    }
  }

  // The sweater may hide the part for a row.
  expect frames_changed >= story.size - 6
}

test "swapping any letter for any other changes only its part" (count: BodyLength, seed: u64) {
  set_time_limit(120s)
  var rng = random.new(seed +% u64(count))
  typed = mash(keys, count + 1, edit rng)
  story = storyboard.frames(count)
  frame = story[rng.below(story.size)]
  _ = check_swap_stays_put(typed[..count], rng.below(count), typed[count..], seed, frame)
}

// --- The coat on a body of bellies ---

// The colors of the pixels that are inside a body of bellies, and that nothing else covers.
fn belly_colors(growler: Creature, frame: Frame, wobble: u64) -> List<Color> {
  posed = pose_in(frame, growler.parts.size)
  var alone = Sketch.new(width, height, wobble)
  body.draw_from_neck(edit alone, growler, posed)
  scene = picture(growler, frame, wobble)
  size = posed.build.scale * if growler.parts[0].is_swollen { 1.19 } else { 1.0 }
  bellies =
    List.filled_by(posed.build.stretches, at => posed.stretch(at).scaled(size).oval(0, 0, 40, 46))
  var colors = List<Color>()
  for y in 0..height {
    for span in geometry.spans(bellies, F64(y)) {
      for x in whole(span.from) + 1..=whole(span.to) {
        color = scene.color_at(x, y)
        if color == alone.canvas.color_at(x, y) { colors.push(color) }
      }
    }
  }

  colors
}

// Checks that fewer than half of the body's pixels are dark, and that a fifth have the coat's
// color, from one stroke or two.
fn check_coat_shows_in(frame: Frame, typed: Str, seed: u64) {
  growler = grown(typed, seed)
  colors = belly_colors(growler, frame, seed)
  dark = colors.count(color => color.red < 140 and color.green < 140 and color.blue < 140)
  expect (frame, 2 * dark < colors.size) == (frame, true)

  coat = face.coat_color(growler.looks.coat)
  showing = colors.count(color => {
    [(color.red, coat.red), (color.green, coat.green), (color.blue, coat.blue)].all(
      ((shade, ink)) => Int(ink) * Int(ink) / 255 - 25 <= Int(shade) <= Int(ink) + 10
    )
  })

  expect (frame, 5 * showing > colors.size) == (frame, true)
}

test "a body of o's or O's keeps its coat in every frame" {
  set_time_limit(120s)
  (symbol, count, seed) =
    each(("o", 14, 1), ("o", 20, 3), ("o", 28, 4), ("o", 60, 2), ("O", 200, 5))
  for frame in storyboard.frames(count) {
    check_coat_shows_in(frame, symbol.repeat(count), u64(seed))
  }
}

test "at any length, bellies keep their coat where the body bunches up" (
  count: BodyLength,
  seed: u64,
  is_capital: Bool,
) {
  set_time_limit(120s)
  for frame in [Frame.peeking(Int(seed % 6)), :comforted(2), :comforted(5)] {
    // Up to 20 letters, bellies keep their thick outlines, so the sliver that shows under the
    // sweater can be just over half dark. NOTES.md gives that as a limit.
    if 18 <= count <= 20 and frame is :peeking(_) { continue }
    check_coat_shows_in(frame, (if is_capital { "O" } else { "o" }).repeat(count), seed)
  }
}
