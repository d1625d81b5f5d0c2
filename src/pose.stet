// Where a creature's body lies in a frame.
//
// All of this depends on how many letters there are, and never on which. So a changed letter
// doesn't push its neighbors along.
import math { pi }
import ./face { Expression }
import ./geometry { Place, Point, fraction, point }
import ./runs { Run }

// A frame has room for this many stretches of body. With more letters, neighbors share one.
pub const max_stretches = 60

pub const floor_y = 352.0

// The spine starts behind the head, and the first letter's stretch begins this far along it.
pub const neck_length = 68.0

// Half the thickness of a plain stretch, at a scale of 1.
pub const girth = 32.0

// How much taller a stretch is for a capital, and again while it's going off.
pub const capital_swelling = 1.42
pub const sounding_swelling = 1.35

// How much the held breath still blows up the whole body as the growl starts.
pub const leftover_swell = 1.1

const jump_height = 22.0

pub data Build {
  stretches: Int,
  length: F64,  // of the whole spine, at ease
  scale: F64,   // of the girth and the trimmings, which is 1 for a short creature
  humps: Int,   // how many arches it makes, where there's no room to lie straight
}

pub fn Build.new(letter_count: Size) -> Build {
  require letter_count > 0

  stretches = min(letter_count, max_stretches)
  count = F64(stretches)
  trunk = min(min(58 * count, 300 + 13 * count), 820)
  scale = max((trunk / count / 58).pow(0.7), 0.45)
  humps = if stretches <= 14 { 1 } else if stretches <= 28 { 2 } else { 3 }
  Build { stretches, length: neck_length + trunk + rump_length(scale), scale, humps }
}

pub fn rump_length(scale: F64) -> F64 { 34 * scale }

pub type Spine { points: List<Point>, distances: List<F64> }

pub fn Spine.new(take points: List<Point>) -> Spine {
  require points.size >= 2

  var distances: List<F64> = [0]
  for at in 1..points.size {
    distances.push(distances[at - 1] + (points[at] - points[at - 1]).length())
  }

  Spine { points, distances }
}

pub fn Spine.length(self) -> F64 { @distances[@distances.size - 1] }

// The place at a distance from the head, with x toward the tail and y toward the belly.
pub fn Spine.place(self, distance: F64) -> Place {
  next = @distances[1..@distances.size - 1].partition_point(reached => reached < distance) + 1
  across = (@points[next] - @points[next - 1]).normalize_or_zero()
  origin = @points[next - 1] + across * (distance - @distances[next - 1])
  Place { origin, across, down: across.perpendicular() }
}

pub type Legs = standing | tiptoeing(F64) | curled  // A stride's phase runs from 0 to 1.

// All of a creature's ink has to stay below `y`, and its spine `headroom` below that.
pub data Ceiling { y: F64, headroom: F64 }

pub data Pose {
  build: Build,
  spine: Spine,
  head: Place,
  expression: Expression,
  legs: Legs = :standing,
  swell: F64 = 1,            // how much a held breath has blown up the whole body
  sounding: Run? = none,     // the letters that are going off
  wag: F64 = 0,              // the tail's turn, in radians
  ceiling: Ceiling? = none,  // what it's ducking under
}

// How a creature carries itself when it's on its feet.
pub data Stance {
  room: F64 = 420,           // the most that there is from the middle of the head to the rump
  lift: F64 = 0,             // above its usual height
  jolt: F64? = none,         // where the body jumps, from 0 at its first letter to 1 at its last
  is_hunched: Bool = false,  // whether a single arch may be as steep as an inchworm's
  tilt: F64 = 0,             // of the head
  slither: F64 = 0,          // the height of a small wave that runs along the body
  phase: F64 = 0,            // of that wave, from 0 to 1
  ceiling: Ceiling? = none,  // what it ducks under
}

// The x of the head that puts a creature in the middle of its frame.
pub fn Build.centered_x(self) -> F64 { 310 - min(@length, Stance {}.room) / 2 }

pub fn Build.stand(self, head_x: F64, stance: Stance, expression: Expression) -> Pose {
  span = min(@length, stance.room)
  arches = @arches(span, stance.is_hunched)
  squeeze = span / arches[arches.size - 1].x
  level = floor_y - girth * @scale - 42 - stance.lift
  trunk_span = span - neck_length - rump_length(@scale)
  jolt_x = stance.jolt.map(along => neck_length + trunk_span * along)
  rise = squeeze * @flattening(-squeeze * geometry.bounds([arches]).low.y, level, stance)
  points = arches.map(spot => {
    x = spot.x * squeeze
    wave = stance.slither * (x / 45 - 2 * pi * stance.phase).sin()
    jump = if jolt_x is some(peak) { jump_height * (-((x - peak) / 60).powi(2)).exp() } else { 0.0 }
    point(head_x + x, level + spot.y * rise + wave - jump)
  })

  head = Place.at(head_x, points[0].y - 24).turned(stance.tilt)
  Pose { build: self, spine: Spine.new(points), head, expression, ceiling: stance.ceiling }
}

// How much of their height the arches keep, so that the spine has its headroom under a ceiling.
fn Build.flattening(self, height: F64, level: F64, stance: Stance) -> F64 {
  ceiling = stance.ceiling else return 1
  jump = if stance.jolt is none { 0.0 } else { jump_height }
  min((level - stance.slither - jump - ceiling.headroom - ceiling.y) / height, 1)
}

// A line from (0, 0) that meanders as a river does, which gives round arches and round dips. They
// take up what they can of the length that doesn't fit in the span, and the body bunches for the
// rest.
fn Build.arches(self, span: F64, is_hunched: Bool) -> List<Point> {
  steepest = if @humps > 1 { 1.35 } else if is_hunched { min(@length / 460, 1.3) } else { 0.65 }
  steepness = (2.2 * (1 - span / @length).sqrt()).clamp(0.2, steepest)
  var line: List<Point> = [point(0, 0)]
  for step in 0..160 {
    past_neck =
      max(@length * fraction(2 * step + 1, 320) - neck_length, 0) / (@length - neck_length)
    slope = -steepness * (2 * pi * F64(@humps) * past_neck).sin()
    line.push(line[step] + geometry.heading(slope) * (@length / 160))
  }

  line
}

// The body runs up from the head and around an oval, until the tail is back beside the face.
pub fn Build.curl_up(self, bed: Point, expression: Expression) -> Pose {
  radius_y = min(30 + @length / 18, 60)
  radius_x = (@length / 2.7 - radius_y + 14).clamp(70, 150)
  sweep = min(2 * @length / (radius_x + radius_y), 1.5 * pi)
  ring = Place.at(bed.x + 14, bed.y - radius_y)
  points = List.filled_by(161, step => {
    turn = geometry.heading(0.88 * pi + sweep * fraction(step, 160))
    ring.point(radius_x * turn.x, radius_y * turn.y)
  })

  head = Place.at(points[0].x - 4, points[0].y - 8).turned(-0.22)
  Pose { build: self, spine: Spine.new(points), head, expression, legs: :curled }
}

// How far along the spine the trunk is, at a fraction of the way from its first letter to its last.
pub fn Pose.distance_at(self, along: F64) -> F64 {
  neck_length + (@spine.length() - neck_length - rump_length(@build.scale)) * along
}

// How far down the trunk a run of letters is, from 0 to 1.
pub fn middle_of(run: Run, letter_count: Size) -> F64 {
  fraction(run.first + run.end, 2 * letter_count)
}

// The middle of one stretch of body.
pub fn Pose.stretch(self, at: Int) -> Place {
  @spine.place(@distance_at(fraction(2 * at + 1, 2 * @build.stretches)))
}
