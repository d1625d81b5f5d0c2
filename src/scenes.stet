// The creature's small life during an exam, a frame at a time.
import math { tau }
import ./body
import ./creature { Creature }
import ./face { Expression }
import ./geometry { fraction }
import ./marks
import ./pose { Build, Pose, Stance }
import ./props
import ./sketch { Sketch }
import ./storyboard { Frame, Step, columns }

pub const width = 600
pub const height = 400

pub fn pose_in(frame: Frame, letter_count: Size) -> Pose {
  build = Build(letter_count)
  match frame {
    :peeking(step) => peeking(build, step)
    :tiptoeing(step) => tiptoeing(build, step)
    :holding_breath(step) => holding_breath(build, step)
  }
}

pub fn draw(edit sketch: Sketch, creature: Creature, frame: Frame) {
  posed = pose_in(frame, creature.parts.size)
  props.draw_floor(edit sketch)
  match frame {
    :peeking(_) => draw_peeking(edit sketch, creature, posed)
    :tiptoeing(step) => draw_tiptoeing(edit sketch, creature, posed, step)
    :holding_breath(step) => draw_holding_breath(edit sketch, creature, posed, step)
  }
}

// How far out the creature dares to come, from 0 to 1, and how it looks there.
table peek(step: Step) -> (F64, Expression) {
  0    => (0, Expression { mouth: :pursed, gaze: (0, -0.6), droop: 1 })
  1    => (0.15, Expression { mouth: :pursed, gaze: (-1, 0), droop: 0.7 })
  2    => (0.5, Expression { mouth: :wobbly, gaze: (1, -0.8), droop: 0.2 })
  3    => (0.05, Expression { lids: :squeezed, mouth: :wobbly, droop: 1 })
  4    => (0.65, Expression { mouth: :pursed, gaze: (-1, 0.3) })
  else => (1, Expression { droop: -0.4 })
}

fn peeking(build: Build, step: Step) -> Pose {
  (boldness, expression) = peek(step)
  head_x = 300 - min(205, 0.6 * build.length) * boldness

  // A long creature bunches up under the sweater, and its tail sticks out on the other side.
  stance = Stance { room: 512 - head_x, lift: -24, tilt: 0.25 * expression.gaze.0 * boldness }

  build.stand(head_x, stance, expression)
}

fn draw_peeking(edit sketch: Sketch, creature: Creature, posed: Pose) {
  // The hem rests on the creature's head at first, and then on its back.
  lift = 130 - 0.1 * (300 - posed.head.origin.x)
  props.draw_sweater_shadow(edit sketch, lift)
  body.draw(edit sketch, creature, posed)
  props.draw_sweater(edit sketch, lift)
}

// This row is a loop: the creature walks on the spot, and one desk goes by in six frames.
fn tiptoeing(build: Build, step: Step) -> Pose {
  phase = fraction(step, columns)
  sway = (tau * phase).sin()
  stance = Stance {
    lift: 30 + 6 * (2 * tau * phase).cos(),
    tilt: 0.12 * sway - 0.06,
    slither: 6,
    phase,
  }

  expression = Expression {
    mouth: :pursed,
    gaze: (-(tau * phase).cos(), -0.7 * sway),
    droop: 0.3 * sway,
  }

  Pose {
    ..build.stand(build.centered_x(), stance, expression),
    legs: :tiptoeing(phase),
    wag: -0.2 * sway,
  }
}

// It threads its way in front of each desk's far legs, and behind the near one.
fn draw_tiptoeing(edit sketch: Sketch, creature: Creature, posed: Pose, step: Step) {
  desks = [-1.0, 0, 1].map(desk => props.desk_spacing * (desk + fraction(step, columns)))
  for x in desks { props.draw_far_desk_legs(edit sketch, x) }
  body.draw_from_neck(edit sketch, creature, posed)
  for x in desks { props.draw_desk(edit sketch, x) }
  face.draw(edit sketch, posed.head, creature.looks, posed.expression)
}

table held_breath(step: Step) -> Expression {
  0    => Expression { lids: :wide, mouth: :wobbly, gaze: (1, 0.8), droop: -0.6 }
  1    => Expression { lids: :asleep, mouth: :gaping, droop: -0.3 }
  2    => Expression { mouth: :pursed, puff: 0.3, gaze: (0.8, -1) }
  3    => Expression { mouth: :pursed, puff: 0.55, gaze: (-1, 0), droop: 0.4 }
  4    => Expression { lids: :squeezed, mouth: :wobbly, puff: 0.8, is_flushed: true, droop: 0.8 }
  else => Expression { lids: :wide, mouth: :pursed, puff: 1, is_flushed: true, droop: -0.8 }
}

fn holding_breath(build: Build, step: Step) -> Pose {
  expression = held_breath(step)
  stance = Stance { lift: 12 * expression.puff, tilt: if step == 1 { 0.2 } else { 0.0 } }
  Pose { ..build.stand(build.centered_x(), stance, expression), swell: 1 + 0.28 * expression.puff }
}

fn draw_holding_breath(edit sketch: Sketch, creature: Creature, posed: Pose, step: Step) {
  props.draw_clock(edit sketch, 10 * step)
  props.draw_silence_sign(edit sketch)
  body.draw(edit sketch, creature, posed)
  if step == 1 { marks.draw_gasp(edit sketch, posed.head) }
  if step >= 3 { marks.draw_sweat(edit sketch, posed.head, step - 2) }
  if step == 0 or step >= 4 { marks.draw_trembling(edit sketch, posed) }
}
