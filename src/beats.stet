// What each letter sounds like.
import math { pi }
import ./cues { beat_ms }
import ./spelling { Feature, Letter }
import ./voice { Voice, burst, resonance, sine }
import ./wav { Sample }

// How the loudness goes, over a beat.
type Shape = steady | rolled | swelling | growing | fading | pops(F64)

// A pair glides from its first number to its second over the beat. A noise that doesn't glide, and
// is steady or rolled, carries straight on when its letter is repeated.
data Noise {
  pitch: (F64, F64),  // as a multiple of the voice's
  vowel: (F64, F64),  // the main resonance, in hertz
  edge: F64 = 900,    // a second resonance, and the middle of any hiss, in hertz
  rasp: F64 = 2,      // from 0, which is pure, to about 30, which creaks
  hiss: F64 = 0,      // the share that's breath and not tone
  wet: F64 = 0.2,     // how loud the bubbles are
  shape: Shape = :steady,
}

// A waist has none.
fn noise_of(feature: Feature) -> Noise? {
  match feature {
    :hump => Noise { pitch: (1.2, 1.2), vowel: (720, 720), edge: 1150, shape: :swelling }
    :bubbles => Noise { pitch: (0.7, 0.7), vowel: (240, 240), rasp: 8, wet: 2.2 }
    :cowlick => Noise { pitch: (0.4, 0.75), vowel: (850, 1300), edge: 1900, rasp: 30 }
    :fin => Noise { pitch: (1.5, 0.6), vowel: (420, 200), edge: 500, shape: :pops(1) }
    :freckles => Noise { pitch: (2.2, 2.2), vowel: (480, 480), edge: 2000, rasp: 1 }
    :feather => Noise { pitch: (0.6, 0.6), vowel: (300, 300), edge: 1500, hiss: 0.7 }
    :gullet => Noise { pitch: (1.3, 0.7), vowel: (620, 280), wet: 0.6, shape: :pops(2) }
    :hair => Noise { pitch: (1, 0.8), vowel: (500, 400), edge: 750, hiss: 0.85, shape: :fading }
    :antenna => Noise { pitch: (4, 4.8), vowel: (950, 1150), edge: 2300, shape: :swelling }
    :bell => Noise { pitch: (6, 6), vowel: (1400, 1400), edge: 2200, rasp: 0.5, shape: :pops(4) }
    :plate => Noise { pitch: (2.6, 2.6), vowel: (950, 950), edge: 1600, wet: 0, shape: :pops(2) }
    :leaf => Noise { pitch: (0.8, 1.1), vowel: (300, 700), hiss: 0.3, wet: 1, shape: :swelling }
    :wool => Noise { pitch: (1, 1), vowel: (260, 260), edge: 330, rasp: 0.8, wet: 0.1 }
    :horn => Noise { pitch: (1.4, 1.4), vowel: (1050, 1050), edge: 290, rasp: 5 }
    :belly => Noise { pitch: (1.7, 1.7), vowel: (390, 390), edge: 520, rasp: 0.4, wet: 0 }
    :pompom => Noise { pitch: (1, 2.6), vowel: (380, 1100), wet: 0.4, shape: :pops(1) }
    :quills => Noise { pitch: (1.9, 1.3), vowel: (750, 1300), edge: 1900, rasp: 8, shape: :fading }
    :ruffle => Noise { pitch: (1, 1), vowel: (440, 440), rasp: 3, wet: 0.35, shape: :rolled }
    :stripes => Noise { pitch: (1, 1), vowel: (300, 300), edge: 3000, hiss: 0.85 }
    :toadstool => Noise { pitch: (3.6, 2), vowel: (800, 450), rasp: 0.3, shape: :pops(3) }
    :sag => Noise { pitch: (1.2, 0.6), vowel: (380, 260), edge: 650, wet: 0.4, shape: :fading }
    :chevrons => Noise { pitch: (0.55, 0.55), vowel: (560, 560), edge: 1200, rasp: 9, hiss: 0.25 }
    :wing => Noise { pitch: (1, 1.5), vowel: (250, 760), shape: :growing }
    :plaster => Noise { pitch: (0.3, 1), vowel: (600, 900), edge: 2200, hiss: 0.6, shape: :growing }
    :antler => Noise { pitch: (3.2, 1.7), vowel: (1000, 480), edge: 1700, rasp: 1 }
    :spikes => Noise { pitch: (1.3, 1.3), vowel: (1700, 1700), edge: 350, rasp: 20 }
    :curl => Noise { pitch: (1.9, 5.2), vowel: (150, 410), edge: 300, rasp: 0.6, wet: 0 }
    :flag => Noise { pitch: (2.6, 2.6), vowel: (780, 780), edge: 1300, rasp: 4, shape: :fading }
    :waist => none
    :button => Noise { pitch: (4, 9), vowel: (600, 1500), rasp: 0.2, wet: 0, shape: :pops(1) }
    :patch => Noise { pitch: (0.5, 0.8), vowel: (900, 350), hiss: 0.3, wet: 1.2, shape: :pops(3) }
  }
}

// A small letter stays under this, which leaves room for a capital to be twice as loud.
const small_peak = 15_500

// One sample of a letter. `progress` runs from 0 to 1 over its beat, and a little past that while
// it gives way to what follows.
pub fn sample(letter: Letter, voice: Voice, time: F64, progress: F64) -> Sample {
  claim if letter.symbol is ' ' | '-' { result == 0 }

  noise = noise_of(letter.feature()) else return 0
  small = (F64(small_peak) * noise.level(voice, time, progress)).to_int(-small_peak, small_peak)
    else panic("a noise stays between -1 and 1")
  if letter.is_capital { 2 * small } else { small }
}

// From -1 to 1.
fn Noise.level(self, voice: Voice, time: F64, progress: F64) -> F64 {
  // The cycles so far are the pitch, added up over time.
  glided = (@pitch.1 - @pitch.0) * progress * progress / 2 * F64(beat_ms) / 1000
  cycles = voice.pitch * (@pitch.0 * voice.queasy(time) + glided)
  per_hertz = voice.throat / (voice.pitch * glide(@pitch, progress))
  tone = 0.25 * sine(cycles)
    + resonance(cycles, glide(@vowel, progress) * per_hertz, @rasp)
    + 0.3 * resonance(cycles, @edge * per_hertz, @rasp)

  mix = (1 - @hiss) * tone + @hiss * voice.hiss(time, @edge) + @wet * voice.gurgle(time)

  // The gut's wall is soft, and rounds off the peaks.
  mix.tanh() * @shape.level(voice, time, progress)
}

fn glide(ends: (F64, F64), progress: F64) -> F64 { ends.0 + (ends.1 - ends.0) * progress }

// From 0 to 1.
fn Shape.level(self, voice: Voice, time: F64, progress: F64) -> F64 {
  match self {
    :steady => 0.7
    :rolled => 0.62 + 0.37 * sine(voice.roll_rate * time)
    :swelling => 0.3 + 0.6 * (pi * progress).sin()
    :growing => 0.35 + 0.55 * progress
    :fading => 0.95 - 0.7 * progress
    :pops(count) => if progress < 1 { 0.97 * burst((count * progress).floor_mod(1)) } else { 0 }
  }
}

pub proof fn capitals_are_twice_as_loud(
  capital: Letter,
  small: Letter,
  voice: Voice,
  time: F64,
  progress: F64,
) {
  require capital.is_capital and not small.is_capital
  claim if capital.feature() == small.feature() {
    sample(capital, voice, time, progress) == 2 * sample(small, voice, time, progress)
  }
}
