import ./canvas { Canvas }
import ./geometry { Point, whole }
import ./helpers { differences }
import ./spelling
import ./storyboard

fn picture(growler: Creature, frame: Frame, wobble: u64) -> Canvas {
  var sketch = Sketch.new(width, height, wobble)
  draw(edit sketch, growler, frame)
  sketch.canvas
}

// Checks that the eyes and the mouth are inside the frame, and that each of their pixels is just as
// it would be with nothing else in the picture.
fn check_face_shows_in(frame: Frame, growler: Creature, seed: u64) {
  posed = pose_in(frame, growler.parts.size)
  var alone = Sketch.new(width, height, seed)
  face.draw(edit alone, posed.head, growler.looks, posed.expression)
  scene = picture(growler, frame, seed)
  var dark = 0
  for spot in face_spots(posed) {
    color = scene.color_at(whole(spot.x), whole(spot.y))
    expect color == alone.canvas.color_at(whole(spot.x), whole(spot.y))
    if color.green < 90 { dark += 1 }
  }

  expect dark > 200
}

fn face_spots(posed: Pose) -> List<Point> {
  var spots = List<Point>()
  for y in -18..32 {
    reach = if y < 12 { 36 } else { 12 }
    for x in -reach..reach { spots.push(posed.head.point(F64(x - 5), F64(y))) }
  }

  spots
}

test "a single letter or a mashed keyboard shows its face in every frame" {
  set_time_limit(120s)
  (typed, seed) = each(
    ("o", 1),
    ("W", 2),
    (" ", 3),
    ("grrrp?", 4),
    ("mmwooOOOoop", 5),
    ("asdkjfhQWElkjhasd;lfkj[p09u", 6),
    ("WOWOWYRFWOWOWYRFWOWOWYRFWOWOWYRFWOWOWYRFWOWOWYRFWOWOWYRFWOWOWYRF", 7),
  )

  growler = creature.grow(spelling.read(typed), u64(seed))
  for frame in storyboard.frames(growler.parts.size) {
    check_face_shows_in(frame, growler, u64(seed))
  }
}

test "on tiptoe it stands taller, and no two frames have the same stride" {
  strides = List.filled_by(columns, step => pose_in(:tiptoeing(step), 5))
  at_ease = pose_in(:holding_breath(0), 5)
  for at, stride in strides {
    expect stride.head.origin.y < at_ease.head.origin.y - 10
    expect strides[..at].all(earlier => earlier.legs != stride.legs)
  }
}

test "the letter that's going off is the one that bulges" {
  at = each(0..5)
  growler = creature.grow(spelling.read("eeeee"), 1)
  frame = Frame.sounding(Run { first: at, end: at + 1 })
  scene = picture(growler, frame, 1)
  for stretch in 0..5 {
    // The dark outline is 32 to 36 above the spine on a quiet stretch, and further on a bulge.
    place = pose_in(frame, 5).stretch(stretch)
    outline = List.filled_by(13, y => place.point(0, -41 - F64(y)))
    is_bulging = outline.any(spot => scene.color_at(whole(spot.x), whole(spot.y)).red < 110)
    expect is_bulging == (stretch == at)
  }
}

test "whatever is typed gets a face" (typed: Text, seed: u64, frame: u8) {
  set_time_limit(120s)
  if typed.is_empty() { return }  // The command refuses this.
  growler = creature.grow(spelling.read(typed), seed)
  story = storyboard.frames(growler.parts.size)
  check_face_shows_in(story[Int(frame) % story.size], growler, seed)
}

test "changing one letter changes only the pixels around its part, in every frame" {
  set_time_limit(120s)
  (before, after, at) = each(
    ("grrrp", "grorp", 2),
    ("grrrp", "Grrrp", 0),
    ("mmwooOOOoop", "mmwooOOOoot", 10),
    ("mmwooOOOoop", "mmwo OOOoop", 4),
  )

  one = creature.grow(spelling.read(before), 3)
  other = creature.grow(spelling.read(after), 3)
  var frames_changed = 0
  for frame in storyboard.frames(before.size) {
    posed = pose_in(frame, before.size)
    has_writing = frame is :sounding(_) | :mortified(_)
    changed = differences(picture(one, frame, 5), picture(other, frame, 5))
    if changed.size > 100 { frames_changed += 1 }
    for spot in changed {
      if has_writing and spot.y < 110 { continue }
      offset = spot - posed.stretch(at).origin
      expect offset.dot(posed.stretch(at).across).abs() < 75 and offset.length() < 135
    }
  }

  // The sweater may hide the part for a row.
  expect frames_changed >= storyboard.frames(before.size).size - 6
}

test "no part of the creature is cut off by the edge of its frame" {
  set_time_limit(120s)
  (typed, seed) = each(
    ("WWWWW", 6),
    // These seeds have the ears that reach furthest: feelers, long ones and pointed ones.
    ("eeeeeeee", 1),
    ("eeeeeeee", 6),
    ("eeeeeeee", 8),
    ("GWFWBWU", 2),
    ("WWWWWWWWWW?", 9),
    ("UUUUUUUUUUUUUY", 6),
    ("WWWWWWWWWWWWWWWWWWWWWWWWWWWWW", 2),
  )

  growler = creature.grow(spelling.read(typed), u64(seed))
  for frame in storyboard.frames(typed.size) {
    var alone = Sketch.new(width, height, 1)
    body.draw(edit alone, growler, pose_in(frame, typed.size))
    edge =
      geometry.subdivide(Place.at(0, 0).path([(0, 0), (599, 0), (599, 399), (0, 399), (0, 0)]), 1)
    cut = edge.first_where(
      spot => alone.canvas.color_at(whole(spot.x + 0.5), whole(spot.y + 0.5)) != canvas.paper
    )
    expect (frame, cut is none) == (frame, true)
  }
}
