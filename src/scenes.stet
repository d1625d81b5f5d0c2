// The creature's small life during an exam, a frame at a time.
import ./body
import ./creature { Creature }
import ./face { Expression }
import ./pose { Build, Pose, Stance }
import ./sketch { Sketch }
import ./storyboard { Frame, Step }

pub const width = 600
pub const height = 400

pub fn draw(edit sketch: Sketch, creature: Creature, frame: Frame) {
  match frame {
    :holding_breath(step) => draw_holding_breath(edit sketch, creature, step)
  }
}

table held_breath(step: Step) -> Expression {
  0    => Expression { lids: :wide, mouth: :wobbly, gaze: (1, 0.8), droop: -0.6 }
  1    => Expression { lids: :asleep, mouth: :gaping, droop: -0.3 }
  2    => Expression { mouth: :pursed, puff: 0.3, gaze: (0.8, -1) }
  3    => Expression { mouth: :pursed, puff: 0.55, gaze: (-1, 0), droop: 0.4 }
  4    => Expression { lids: :squeezed, mouth: :wobbly, puff: 0.8, is_flushed: true, droop: 0.8 }
  else => Expression { lids: :wide, mouth: :pursed, puff: 1, is_flushed: true, droop: -0.8 }
}

fn draw_holding_breath(edit sketch: Sketch, creature: Creature, step: Step) {
  build = Build(creature.parts.size)
  expression = held_breath(step)
  stance = Stance { lift: 12 * expression.puff, tilt: if step == 1 { 0.2 } else { 0.0 } }
  standing = build.stand(build.centered_x(), stance, expression)
  body.draw(edit sketch, creature, Pose { ..standing, swell: 1 + 0.28 * expression.puff })
}
