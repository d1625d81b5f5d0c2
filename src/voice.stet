// The voice that a seed chooses, and the noises that it's made of.
//
// Each noise is a formula of the time, in seconds, with no filter or oscillator that remembers what
// came before. So a changed letter can't change what follows it.
import math { pi, tau }
import splitmix
import ./geometry { whole }

pub data Voice {
  pitch: F64,      // of a plain hum, in hertz
  throat: F64,     // scales every resonance, so a smaller creature has a larger number
  roll_rate: F64,  // how many times a second an r flutters
  grain: u64,      // chooses each bubble and each crackle
}

pub fn Voice.new(seed: u64) -> Voice {
  grain = splitmix.mix(seed)
  Voice {
    pitch: 84 + 42 * chance(grain, -1),
    throat: 0.9 + 0.3 * chance(grain, -2),
    roll_rate: 24 + 7 * chance(grain, -3),
    grain,
  }
}

// A number from 0 to 1, which is always the same for one grain and draw.
fn chance(grain: u64, draw: Int) -> F64 {
  F64(splitmix.mix(grain +% u64.wrap(draw) *% splitmix.increment) >> 11) / F64(1 << 53)
}

pub fn sine(cycles: F64) -> F64 { (tau * cycles).sin() }

// Rises quickly from 0 to about 1, and dies away to 0 as `progress` reaches 1. It's 0 outside that.
pub fn burst(progress: F64) -> F64 {
  if 0 < progress < 1 { 20 * progress * (1 - progress).powi(2) / (1 + 8 * progress) } else { 0 }
}

// The time, running a few percent fast and slow by turns, so that no note is held quite steady.
pub fn Voice.queasy(self, time: F64) -> F64 {
  start = chance(@grain, -4)
  time + 0.002 * sine(3.1 * time + start) + 0.006 * sine(1.15 * time - start)
}

// A pocket of gas that's struck once a cycle, and rings at `harmonic` times that rate. The more
// `rasp`, the sooner each ring dies. Only whole harmonics are used, so the pitch stays clear.
pub fn resonance(cycles: F64, harmonic: F64, rasp: F64) -> F64 {
  (lower, share) = (harmonic.floor(), harmonic - harmonic.floor())
  ring = (1 - share) * sine(lower * cycles) + share * sine((lower + 1) * cycles)
  ring * (-rasp * (pi * cycles).sin().powi(2)).exp() * (1 + 3 * rasp).sqrt().sqrt()
}

// Wanders smoothly between -1 and 1, to a new place `rate` times a second.
pub fn Voice.wander(self, time: F64, rate: F64) -> F64 {
  step = whole(time * rate)
  along = time * rate - F64(step)
  eased = along * along * (3 - 2 * along)
  2 * ((1 - eased) * chance(@grain, step) + eased * chance(@grain, step + 1)) - 1
}

// A band of noise around a frequency.
pub fn Voice.hiss(self, time: F64, hertz: F64) -> F64 {
  @wander(time, 0.61 * hertz) * sine(hertz * time)
    + @wander(time + 1, 0.47 * hertz) * sine(hertz * time + 0.25)
}

// Two streams of bubbles, of slow large ones and quick small ones.
pub fn Voice.gurgle(self, time: F64) -> F64 {
  @bubble(time, 17, 300) + 0.7 * @bubble(time + 1, 43, 560)
}

// A bubble's note rises as it nears the surface.
fn Voice.bubble(self, time: F64, rate: F64, lowest_hertz: F64) -> F64 {
  number = whole(time * rate)
  life = time * rate - F64(number)
  hertz = lowest_hertz * @throat * (1 + chance(@grain, 2 * number))
  size = 0.3 + 0.7 * chance(@grain, 2 * number + 1)
  size * burst(life) * sine(hertz * life / rate * (1 + 0.5 * life))
}
