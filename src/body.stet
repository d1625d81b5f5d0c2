// Draws a whole creature in a pose.
import math { pi, tau }
import splitmix
import ./canvas { Color }
import ./creature { Creature, Part }
import ./face
import ./fitting
import ./geometry { Place, Point, fraction, heading, point }
import ./marks
import ./pens { Pen }
import ./pose { Pose, capital_swelling, floor_y, girth, max_stretches, sounding_swelling }
import ./runs
import ./sketch { Sketch }
import ./spelling { Feature }
import ./trimmings

// One stretch of body where it lies, at its own size. If several letters share it, it has one part
// of each kind among them.
data Stretch { parts: List<Part>, place: Place, is_swollen: Bool, is_bulging: Bool }

fn Stretch.has(self, feature: Feature) -> Bool { @parts.any(part => part.feature == feature) }

// The root to draw one of its parts from, so that it fits.
fn Stretch.fitted_root(self, part: Part, pose: Pose, frame: Sketch) -> Place {
  fitting.fit(trimmings.root_of(part, @place), part, @is_swollen, pose, frame)
}

pub fn draw(edit sketch: Sketch, creature: Creature, pose: Pose) {
  draw_from_neck(edit sketch, creature, pose)
  face.draw(edit sketch, pose.head, creature.looks, pose.expression)
}

// All but the head, for a scene in which something passes between the two.
pub fn draw_from_neck(edit sketch: Sketch, creature: Creature, pose: Pose) {
  coat = face.coat_color(creature.looks.coat)
  pen = pens.outline.scaled(pose.build.scale.pow(0.35))
  fine_pen = pens.detail.scaled(1.2 * pose.build.scale.sqrt())
  stretches = lay_out(creature, pose)

  draw_legs(edit sketch, pose, coat)

  var outlines: List<List<Point>> = [trunk(stretches, pose)]
  for stretch in stretches {
    for part in stretch.parts {
      root = stretch.fitted_root(part, pose, sketch)
      trimmings.draw_behind(edit sketch, part, root, fine_pen)
      outlines += trimmings.bulges(part, root)
    }

    if stretch.is_bulging { outlines.push(stretch.place.oval(0, 0, 29, girth)) }
  }

  sketch.merged(outlines, coat, pen)

  for at, stretch in reverse stretches {
    if is_under_belly(stretch, at) { draw_over(edit sketch, stretch, pose, fine_pen) }
  }

  draw_bellies(edit sketch, stretches, coat, belly_pen(pose, pen))

  for at, stretch in reverse stretches {
    if not is_under_belly(stretch, at) { draw_over(edit sketch, stretch, pose, fine_pen) }
  }

  // The tail always rises, even from the upside-down rump of a creature that's curled up.
  rump = pose.spine.place(pose.spine.length() - 3).origin
  side = if pose.spine.place(pose.spine.length()).across.x < -0.5 { -1.0 } else { 1.0 }
  draw_tail(edit sketch, Place.at(rump.x, rump.y).stretched(side, 1).turned(pose.wag), creature)
}

// Bellies and the parts that share their stretches take turns to be on top, in bands along the
// body. Otherwise a very long growl would be all bellies, or have none.
fn is_under_belly(stretch: Stretch, at: Int) -> Bool { stretch.has(:belly) and at % 10 >= 3 }

fn draw_over(edit sketch: Sketch, stretch: Stretch, pose: Pose, pen: Pen) {
  for part in stretch.parts {
    trimmings.draw_over(edit sketch, part, stretch.fitted_root(part, pose, sketch), pen)
  }
}

// Past 20 letters, an outline takes at most a quarter of the way from one belly to the next. With
// the usual pen, they'd run together where the body bunches up, and hide its coat.
fn belly_pen(pose: Pose, usual: Pen) -> Pen {
  if pose.build.stretches <= 20 { return usual }
  spacing = (pose.distance_at(1) - pose.distance_at(0)) / F64(pose.build.stretches)
  Pen { ..usual, width: min(usual.width, spacing / 4) }
}

// A belly is wider than its stretch, so it has to go around its neighbors' low parts.
fn draw_bellies(edit sketch: Sketch, stretches: [Stretch], coat: Color, pen: Pen) {
  without_bellies = copy sketch.canvas
  var clearances = List<List<Point>>()
  for stretch in reverse stretches {
    if stretch.has(:belly) {
      draw_belly(edit sketch, stretch.place, coat, pen)
    } else {
      for part in stretch.parts {
        clearances += trimmings.clearance(part, trimmings.root_of(part, stretch.place))
      }
    }
  }

  sketch.restore(clearances, without_bellies)
}

fn draw_belly(edit sketch: Sketch, place: Place, coat: Color, pen: Pen) {
  sketch.shape(place.oval(0, 0, 40, 46), coat, pen)
  sketch.patch(place.oval(6, 13, 21, 21), pens.cream, pen.width * 1.8)
  sketch.line(place.moved(6, 15).arc(4, 4, 0, pi), pen.scaled(0.6))
}

fn lay_out(creature: Creature, pose: Pose) -> List<Stretch> {
  require pose.build.stretches == min(creature.parts.size, max_stretches)
  claim result.size == min(creature.parts.size, 60)

  // Up to 60 letters, each stretch shows its own letter, whatever the pose. It bulges just when
  // that letter is a capital or is going off.
  claim if creature.parts.size <= 60 {
    every at, part in creature.parts {
      result[at].parts == [as_drawn(part)]
        and result[at].is_bulging == (part.is_swollen or is_loud(pose, at))
    }
  }

  // At any length no kind of part, and no capital, is lost among the letters that share its
  // stretch.
  claim every at, run in runs.split(creature.parts.size, 60) {
    stands_for(result[at], creature.parts[run.first..run.end], is_loud(pose, run.first))
  }

  var stretches = List<Stretch>()
  shares = runs.split(creature.parts.size, max_stretches)
  for at, run in shares {
    invariant stretches.size == at

    parts = creature.parts[run.first..run.end]
    is_swollen = parts.any(part => part.is_swollen)
    is_sounding = pose.sounding is some(loud) and loud.first <= run.first < loud.end
    size = (if is_swollen { capital_swelling } else { 1.0 })
      * (if is_sounding { sounding_swelling } else { 1.0 })

    // It swells more upward than lengthways, so as not to hide its neighbors.
    place = pose.stretch(at).scaled(pose.build.scale).stretched(size.sqrt(), size * pose.swell)
    is_bulging = is_swollen or is_sounding
    stretches.push(Stretch { parts: one_of_each_kind(parts), place, is_swollen, is_bulging })
  }

  stretches
}

spec fn is_loud(pose: Pose, letter: Int) -> Bool {
  pose.sounding is some(loud) and loud.first <= letter < loud.end
}

// Whether the stretch has every kind of part among these, and nothing that isn't one of theirs. One
// capital among them is enough to make it bulge.
spec fn stands_for(stretch: Stretch, parts: [Part], is_going_off: Bool) -> Bool {
  has_each_kind(stretch.parts, parts)
    and stretch.is_bulging == (parts.any(part => part.is_swollen) or is_going_off)
}

spec fn has_each_kind(shown: [Part], parts: [Part]) -> Bool {
  parts.all(part => shown.any(one => one.feature == part.feature))
    and shown.all(one => parts.any(part => one == as_drawn(part)))
}

// The first letter of each kind stands for the rest, so no letter has a say in another kind's part.
fn one_of_each_kind(parts: [Part]) -> List<Part> {
  claim has_each_kind(result, parts)
  claim if parts.size == 1 { result == [as_drawn(parts[0])] }

  var shown = List<Part>()
  for part in parts {
    if not shown.any(one => one.feature == part.feature) { shown.push(as_drawn(part)) }
  }

  shown
}

// A part's quirk chooses its lean, and a ruffle's or a patch's color. Early versions mixed the
// quirks of the letters on a stretch into one, even for a letter that was alone there. This keeps
// that step, so that a spelling and a seed still give the colors on the sheets that people saved.
fn as_drawn(part: Part) -> Part { Part { ..part, quirk: splitmix.mix(part.quirk) } }

// A tube around the spine, which pinches in at each waist and is rounded at both ends.
fn trunk(stretches: [Stretch], pose: Pose) -> List<Point> {
  length = pose.spine.length()
  (start, end) = (pose.distance_at(0), pose.distance_at(1))
  var back = List<Point>(), underside = List<Point>()
  for step in 0..=240 {
    distance = length * fraction(step, 240)
    along = (distance - start) / (end - start) * F64(stretches.size)
    var radius = girth * pose.build.scale * pose.swell
    if stretches.get(geometry.whole(along)) is some(here) and here.has(:waist) {
      radius *= 1 - 0.6 * (pi * along).sin().powi(2)
    }

    if distance < 30 { radius *= (1 - 0.99 * (1 - distance / 30).powi(2)).sqrt() }
    if distance > end {
      radius *= (1 - 0.99 * ((distance - end) / (length - end)).powi(2)).sqrt()
    }

    place = pose.spine.place(distance)
    back.push(place.point(0, -radius))
    underside.push(place.point(0, radius))
  }

  back + underside.reversed()
}

// There's a pair of legs at each end, and one more wherever the body comes down between humps.
fn draw_legs(edit sketch: Sketch, pose: Pose, coat: Color) {
  if pose.legs == :curled { return }
  for pair in 0..=pose.build.humps {
    distance = if pair == 0 { 32.0 } else { pose.distance_at(fraction(pair, pose.build.humps)) }
    for side in 0..2 {
      hip = pose.spine.place(distance + 20 * F64(side) - 10).origin
      if pose.legs is :tiptoeing(phase) {
        draw_tiptoe(edit sketch, hip, tau * phase + pi * F64(side + pair), coat)
      } else {
        foot = Place.at(hip.x + 12 * F64(side) - 6, floor_y - 8)
        sketch.line(geometry.smooth([hip, foot.point(2, -18), foot.origin]), pens.outline)
        sketch.shape(foot.oval(-6, 0, 13, 8), coat, pens.detail.scaled(1.2))
      }
    }
  }
}

pub fn draw_paw(edit sketch: Sketch, shoulder: Point, paw: Point, creature: Creature) {
  sketch.line(geometry.smooth([shoulder, shoulder.mix(paw, 0.5) + point(6, 8), paw]), pens.outline)
  coat = face.coat_color(creature.looks.coat)
  sketch.shape(Place.at(paw.x, paw.y).circle(0, 0, 9), coat, pens.detail.scaled(1.2))
}

// For half of the stride the toe slides back along the floor, and then the knee comes up high.
fn draw_tiptoe(edit sketch: Sketch, hip: Point, stride: F64, coat: Color) {
  lift = max(stride.sin(), 0)
  ankle = point(hip.x + 22 * stride.cos() - 14 * lift, floor_y - 24 - 26 * lift)
  knee = hip.mix(ankle, 0.68) + point(-5 - 26 * lift, -6 * lift)
  sketch.line([hip, knee, ankle], pens.outline)
  foot = Place.at(ankle.x, ankle.y).turned(0.3 + 0.3 * lift)
  sketch.shape(foot.blob([(0, -3), (8, 4), (1, 24), (-7, 8)]), coat, pens.detail.scaled(1.2))
}

// The tail grows from (0, 0), away along x and then up.
fn draw_tail(edit sketch: Sketch, root: Place, creature: Creature) {
  line = if creature.tail_curls == 0 {
    root.curve([(0, 0), (18, -3), (34, -18), (40, -42)])
  } else {
    root.path(spiral(creature.tail_curls))
  }

  sketch.line(line, pens.outline)
  end = line[line.size - 1]
  toward = end - line[line.size - 2]
  size = if creature.tail_curls == 0 { 1.0 } else { 0.62 }
  tip = Place.at(end.x, end.y).turned(toward.y.atan2(toward.x) + pi / 2).scaled(size)
  outline = match creature.looks.tail_tip {
    :tuft => tip.curve([(0, 3), (-12, -8), (-9, -20), (0, -32), (1, -31), (12, -12), (0, 3)])
    :heart => marks.heart(tip.moved(0, -12))
    :bobble => tip.circle(0, -9, 12)
  }

  sketch.shape(outline, pens.pink, pens.detail.scaled(1.1))
}

// Each question mark winds the tail tighter, by less each time, so there's always room.
fn spiral(curls: Int) -> List<(F64, F64)> {
  turns = 2.1 - 0.8 / F64(curls)
  List.filled_by(81, step => {
    t = fraction(step, 80)
    spot = heading(1.9 - tau * turns * t) * (46 - 38 * t)
    (10 + spot.x, spot.y - 43)
  })
}
