// What's heard around the growl. All of it is far quieter than any letter.
import math { pi }
import ./storyboard { Frame, Step }
import ./voice { Voice, burst, resonance, sine }
import ./wav { Sample }

// One sample of a frame, `age` seconds into it. Each noise is over by the end of its frame.
pub fn sample(frame: Frame, voice: Voice, age: F64) -> Sample {
  claim if frame is :mortified(_) { result == 0 }

  level = match frame {
    :peeking(step) => rustle(voice, step, age)
    :tiptoeing(step) => tiptoe(voice, step, age)
    :holding_breath(step) => tick(step, age)
    :comforted(3) => crunch(voice, age)
    :comforted(5) => snore(voice, age)
    :sounding(_) | :mortified(_) | :comforted(_) => return 0
  }

  (4500 * level).to_int(-wav.max_sample, wav.max_sample) else panic("the exam is quiet")
}

// How far the hem moves. It's most when the creature ducks back under.
const stirring = [0.3, 0.45, 0.7, 1, 0.8, 0.6]

fn rustle(voice: Voice, step: Step, age: F64) -> F64 {
  time = age + F64(step)
  folds = 0.6 + 0.4 * voice.wander(time, 45)
  wool = 0.5 * voice.hiss(time, 2600) + 0.35 * voice.hiss(time, 1100)
  stirring[step] * swell(age / 0.29) * folds * wool
}

// A toe comes down in the first and the fourth frame, and slides along the floor in the others.
fn tiptoe(voice: Voice, step: Step, age: F64) -> F64 {
  if step % 3 != 0 {
    return 0.14 * swell(age / 0.12) * voice.hiss(age + F64(step), 1500)
  }

  note = voice.pitch * if step == 0 { 6.0 } else { 4.5 }
  0.6 * burst(age / 0.11) * (sine(note * age) + 0.3 * sine(2 * note * age))
}

// The second hand moves in every frame, with a tick and a tock by turns.
fn tick(step: Step, age: F64) -> F64 {
  hertz = if step % 2 == 0 { 1900.0 } else { 1350.0 }
  burst((age - 0.008) / 0.03) * (0.7 * sine(hertz * age) + 0.4 * sine(0.37 * hertz * age))
}

// A bite, and two smaller chews.
fn crunch(voice: Voice, age: F64) -> F64 {
  jaws = burst(age / 0.19) + 0.6 * burst((age - 0.21) / 0.13) + 0.4 * burst((age - 0.36) / 0.13)
  crumbs = 0.15 + voice.wander(age, 260).powi(2)
  jaws * crumbs * (1.6 * voice.hiss(age, 2300) + voice.hiss(age, 650))
}

// A rattle on the way in, and a little whistle on the way out.
fn snore(voice: Voice, age: F64) -> F64 {
  flaps = 0.4 * voice.pitch * age * (1 + 0.5 * age)
  rattle = 0.5 * resonance(flaps, 1100 * voice.throat / voice.pitch, 8) + 0.1 * voice.hiss(age, 800)
  whistle = sine(1500 * voice.throat * age * (1 - 0.55 * age))
  swell(age / 0.3) * rattle + 0.25 * swell((age - 0.32) / 0.17) * whistle
}

// Rises from 0 to 1 and falls again, as `progress` goes from 0 to 1. It's 0 outside that.
fn swell(progress: F64) -> F64 {
  if 0 < progress < 1 { (pi * progress).sin() } else { 0 }
}
