// The creature's small life during an exam, a frame at a time.
import math { tau }
import ./body
import ./creature { Creature }
import ./face { Expression }
import ./fitting
import ./geometry { Place, fraction, point }
import ./handwriting
import ./kindness
import ./marks
import ./pose { Build, Pose, Stance, floor_y }
import ./props
import ./runs { Run }
import ./sketch { Sketch }
import ./storyboard { Frame, Step, columns }

pub const width = 600
pub const height = 400

pub fn pose_in(frame: Frame, letter_count: Size) -> Pose {
  build = Build(letter_count)
  match frame {
    :peeking(step) => peeking(build, step)
    :tiptoeing(step) => tiptoeing(build, step)
    :holding_breath(step) => holding_breath(build, step)
    :sounding(run) => sounding(build, run, pose.middle_of(run, letter_count))
    :mortified(step) => mortified(build, step)
    :comforted(step) => comforted(build, step)
  }
}

pub fn draw(edit sketch: Sketch, creature: Creature, frame: Frame) {
  // Every frame draws one body and one face, and both are this creature's.
  claim body.draw_from_neck.calls.size == 1 and face.draw.calls.size == 1
  claim before body.draw_from_neck(_, drawn, _) { drawn == creature }
  claim before face.draw(_, _, looks, _) { looks == creature.looks }

  // What it writes is this creature's own spelling.
  claim before handwriting.draw(_, parts, _) { parts == creature.parts }

  posed = pose_in(frame, creature.parts.size)
  props.draw_floor(edit sketch)
  match frame {
    :peeking(_) => draw_peeking(edit sketch, creature, posed)
    :tiptoeing(step) => draw_tiptoeing(edit sketch, creature, posed, step)
    :holding_breath(step) => draw_holding_breath(edit sketch, creature, posed, step)
    :sounding(run) => draw_sounding(edit sketch, creature, posed, run)
    :mortified(step) => draw_mortified(edit sketch, creature, posed, step)
    :comforted(step) if step < 4 => draw_eating(edit sketch, creature, posed, step)
    :comforted(step) => draw_bedtime(edit sketch, creature, posed, step)
  }
}

// How far out the creature dares to come, from 0 to 1, and how it looks there.
table peek(step: Step) -> (F64, Expression) {
  0    => (0, Expression { mouth: :pursed, gaze: (0, -0.6), droop: 1 })
  1    => (0.15, Expression { mouth: :pursed, gaze: (-1, 0), droop: 0.7 })
  2    => (0.5, Expression { mouth: :wobbly, gaze: (1, -0.8), droop: 0.2 })
  3    => (0.05, Expression { lids: :squeezed, mouth: :wobbly, droop: 1 })
  4    => (0.65, Expression { mouth: :pursed, gaze: (-1, 0.3) })
  else => (1, Expression { droop: -0.4 })
}

fn peeking(build: Build, step: Step) -> Pose {
  (boldness, expression) = peek(step)
  head_x = 300 - min(205, 0.6 * build.length) * boldness

  // A long creature bunches up under the sweater, and its tail sticks out on the other side.
  stance = Stance { room: 512 - head_x, lift: -24, tilt: 0.25 * expression.gaze.0 * boldness }

  build.stand(head_x, stance, expression)
}

fn draw_peeking(edit sketch: Sketch, creature: Creature, posed: Pose) {
  // The hem rests on the creature's head at first, and then on its back.
  lift = 130 - 0.1 * (300 - posed.head.origin.x)
  props.draw_sweater_shadow(edit sketch, lift)
  body.draw(edit sketch, creature, posed)
  props.draw_sweater(edit sketch, lift)
}

// This row is a loop: the creature walks on the spot, and one desk goes by in six frames.
fn tiptoeing(build: Build, step: Step) -> Pose {
  phase = fraction(step, columns)
  sway = (tau * phase).sin()
  stance = Stance {
    lift: 30 + 6 * (2 * tau * phase).cos(),
    tilt: 0.12 * sway - 0.06,
    slither: 6,
    phase,
  }

  expression = Expression {
    mouth: :pursed,
    gaze: (-(tau * phase).cos(), -0.7 * sway),
    droop: 0.3 * sway,
  }

  Pose {
    ..build.stand(build.centered_x(), stance, expression),
    legs: :tiptoeing(phase),
    wag: -0.2 * sway,
  }
}

// It threads its way in front of each desk's far legs, and behind the near one.
fn draw_tiptoeing(edit sketch: Sketch, creature: Creature, posed: Pose, step: Step) {
  desks = [-1.0, 0, 1].map(desk => props.desk_spacing * (desk + fraction(step, columns)))
  for x in desks { props.draw_far_desk_legs(edit sketch, x) }
  body.draw_from_neck(edit sketch, creature, posed)
  for x in desks { props.draw_desk(edit sketch, x) }
  face.draw(edit sketch, posed.head, creature.looks, posed.expression)
}

table held_breath(step: Step) -> Expression {
  0    => Expression { lids: :wide, mouth: :wobbly, gaze: (1, 0.8), droop: -0.6 }
  1    => Expression { lids: :asleep, mouth: :gaping, droop: -0.3 }
  2    => Expression { mouth: :pursed, puff: 0.3, gaze: (0.8, -1) }
  3    => Expression { mouth: :pursed, puff: 0.55, gaze: (-1, 0), droop: 0.4 }
  4    => Expression { lids: :squeezed, mouth: :wobbly, puff: 0.8, is_flushed: true, droop: 0.8 }
  else => Expression { lids: :wide, mouth: :pursed, puff: 1, is_flushed: true, droop: -0.8 }
}

fn holding_breath(build: Build, step: Step) -> Pose {
  expression = held_breath(step)
  stance = Stance { lift: 12 * expression.puff, tilt: if step == 1 { 0.2 } else { 0.0 } }
  Pose { ..build.stand(build.centered_x(), stance, expression), swell: 1 + 0.28 * expression.puff }
}

fn draw_holding_breath(edit sketch: Sketch, creature: Creature, posed: Pose, step: Step) {
  props.draw_clock(edit sketch, 10 * step)
  props.draw_silence_sign(edit sketch)
  body.draw(edit sketch, creature, posed)
  if step == 1 { marks.draw_gasp(edit sketch, posed.head) }
  if step >= 3 { marks.draw_sweat(edit sketch, posed.head, step - 2) }
  if step == 0 or step >= 4 { marks.draw_trembling(edit sketch, posed) }
}

// The held breath drains away as the sound travels, and the eyes follow it down the body.
fn sounding(build: Build, run: Run, along: F64) -> Pose {
  expression = Expression {
    lids: if along < 0.3 { :squeezed } else { :wide },
    mouth: :gaping,
    gaze: (1.4 * along, -0.4),
    is_flushed: along < 0.6,
    droop: -0.9 + 0.7 * along,
  }

  stance = Stance {
    jolt: along,
    lift: 6,
    slither: 4,
    phase: 1.5 * along,
    tilt: 0.2 * along - 0.1,
    ceiling: fitting.under_handwriting(build),
  }

  standing = build.stand(build.centered_x(), stance, expression)
  Pose {
    ..standing,
    sounding: run,
    swell: pose.leftover_swell - 0.1 * along,
    wag: -0.35 * along.powi(4),
  }
}

fn draw_sounding(edit sketch: Sketch, creature: Creature, posed: Pose, run: Run) {
  source = posed.spine.place(posed.distance_at(pose.middle_of(run, creature.parts.size)))
  marks.draw_ripples(edit sketch, source, posed.build.scale)
  body.draw(edit sketch, creature, posed)
  handwriting.draw(edit sketch, creature.parts, posed)
}

table embarrassment(step: Step) -> Expression {
  0    => Expression { lids: :wide, mouth: :gaping, is_flushed: true, droop: -1 }
  1    => Expression { lids: :wide, mouth: :pursed, gaze: (0.5, -1.4), droop: -0.8 }
  2    => Expression { mouth: :wobbly, gaze: (-1, 0), droop: -0.2 }
  3    => Expression { mouth: :wobbly, gaze: (1, 0), droop: 0.3 }
  4    => Expression { lids: :squeezed, mouth: :wobbly, is_flushed: true, droop: 0.7 }
  else => Expression { mouth: :wobbly, gaze: (-0.4, 1), is_flushed: true, droop: 1.1 }
}

fn mortified(build: Build, step: Step) -> Pose {
  sunk = fraction(step, columns - 1)
  stance = Stance {
    lift: -20 * sunk,
    tilt: -0.08 * sunk,
    ceiling: fitting.under_handwriting(build),
  }

  standing = build.stand(build.centered_x(), stance, embarrassment(step))
  Pose { ..standing, swell: 1 - 0.1 * sunk, wag: 0.2 * sunk }
}

// The whole growl hangs in the air.
fn draw_mortified(edit sketch: Sketch, creature: Creature, posed: Pose, step: Step) {
  body.draw(edit sketch, creature, posed)
  handwriting.draw(edit sketch, creature.parts, posed)
  if step >= 3 { marks.draw_sweat(edit sketch, posed.head, 1) }
}

table comfort(step: Step) -> Expression {
  0    => Expression { mouth: :wobbly, gaze: (-0.3, 1), droop: 1.1 }
  1    => Expression { lids: :wide, mouth: :pursed, gaze: (-1.3, 0.8), droop: -0.7 }
  2    => Expression { mouth: :gaping, gaze: (-0.8, 0.8), is_worried: false, droop: -0.4 }
  3    => Expression { lids: :happy, mouth: :chewing, is_worried: false, puff: 0.35 }
  4    => Expression { lids: :asleep, mouth: :gaping, is_worried: false, droop: 0.3 }
  else => Expression { lids: :asleep, is_worried: false, droop: 0.6 }
}

fn comforted(build: Build, step: Step) -> Pose {
  expression = comfort(step)
  hunched = Stance { room: 268, is_hunched: true, tilt: -0.12 }
  match step {
    0 => build.stand(255, Stance { ..hunched, lift: -18 }, expression)
    1 => build.stand(255, hunched, expression)
    2 => build.stand(240, hunched, expression)
    3 => Pose { ..build.stand(240, Stance { ..hunched, tilt: 0.12 }, expression), wag: -0.25 }
    4 => build.stand(
      310 - min(build.length, 340) / 2,
      Stance { room: 340, lift: 34, tilt: 0.2 },
      expression,
    )
    else => build.curl_up(point(300, 290), expression)
  }
}

fn draw_eating(edit sketch: Sketch, creature: Creature, posed: Pose, step: Step) {
  body.draw(edit sketch, creature, posed)
  if step < 2 {
    biscuit = Place.at(100 + 52 * F64(step), floor_y - 24)
    kindness.draw_biscuit(edit sketch, biscuit, false)
    kindness.draw_hand(edit sketch, biscuit.moved(-14, -22))
    return
  }

  // The hand slips away, and the creature holds the biscuit up in a paw.
  if step == 2 {
    kindness.draw_hand(edit sketch, Place.at(112, 215).turned(-0.1))
  }

  biscuit = posed.head.moved(-62, 60).turned(0.35).scaled(if step == 2 { 1.0 } else { 0.8 })
  kindness.draw_biscuit(edit sketch, biscuit, step > 2)
  body.draw_paw(edit sketch, posed.head.point(4, 52), biscuit.point(22, 18), creature)
  if step > 2 {
    kindness.draw_crumbs(edit sketch, Place.at(150, floor_y))
    marks.draw_heart(edit sketch, posed.head.moved(-104, -66))
  }
}

fn draw_bedtime(edit sketch: Sketch, creature: Creature, posed: Pose, step: Step) {
  kindness.draw_pencil_case_inside(edit sketch)
  body.draw(edit sketch, creature, posed)
  kindness.draw_pencil_case_front(edit sketch)
  if step == 5 { marks.draw_snores(edit sketch, posed.head) }
}
