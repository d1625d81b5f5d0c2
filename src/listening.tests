// What the tests of sounds share. These measure samples, and know nothing of how they were made.
import math { tau }

// A letter of each kind, but for a waist.
pub const every_kind = "abcdefghijklmnopqrstuvwxyz?!.7"

// The root mean square.
pub fn loudness(sound: [F64]) -> F64 {
  (sound.sum(level => level * level) / F64(sound.size)).sqrt()
}

pub fn peak(sound: [F64]) -> F64 { sound.map(level => level.abs()).max() else 0 }

// The loudness of a window of this length, at every millisecond or so.
pub fn envelope(sound: [F64], window_ms: Int) -> List<F64> {
  size = window_ms * 441 / 10
  List.filled_by((sound.size - size) / 44 + 1, step => loudness(sound[44 * step..][..size]))
}

// How much of one frequency there is, where `rate` values make a second.
pub fn strength(values: [F64], hertz: F64, rate: F64 = 44_100) -> F64 {
  mean = values.sum() / F64(values.size)
  var across = 0.0, along = 0.0
  for at, value in values {
    across += (value - mean) * (tau * hertz * F64(at) / rate).sin()
    along += (value - mean) * (tau * hertz * F64(at) / rate).cos()
  }

  2 * across.hypot(along) / F64(values.size)
}

// How many times a second the loudness rises and falls, from 5 to 60.
pub fn flutter_rate(sound: [F64]) -> Int {
  levels = envelope(sound, 12)
  5
    + (List.filled_by(56, at => strength(levels, F64(5 + at), 44_100.0 / 44)).find_max_by(x => x)
      else panic("there are rates to try"))
}

// The pitch in hertz, from 70 to 700, by the shortest delay after which the sound nearly repeats.
pub fn pitch(sound: [F64]) -> F64 {
  size = sound.size - 630
  misfits = List.filled_by(568, at => {
    loudness(List.filled_by(size, n => sound[n] - sound[n + 63 + at]))
  })

  near = (misfits.min() else 0) + 0.25 * loudness(sound)
  var best = misfits.find_where(misfit => misfit <= near) else panic("the least is near itself")
  while best + 1 < misfits.size and misfits[best + 1] < misfits[best] { best += 1 }
  44_100 / F64(63 + best)
}

// What's left after two gentle filters that take away what's below this frequency.
pub fn above(sound: [F64], hertz: F64) -> List<F64> { high_pass(high_pass(sound, hertz), hertz) }

fn high_pass(sound: [F64], hertz: F64) -> List<F64> {
  var rest = List<F64>(), low = 0.0
  for level in sound {
    low += (level - low) * (1 - (-tau * hertz / 44_100).exp())
    rest.push(level - low)
  }

  rest
}

// The largest step from one sample to the next.
pub fn steepest(sound: [F64]) -> F64 {
  peak(List.filled_by(sound.size - 1, at => sound[at + 1] - sound[at]))
}

// How many times it crosses zero.
pub fn crossings(sound: [F64]) -> Int {
  List
    .filled_by(sound.size - 1, at => (sound[at] < 0) != (sound[at + 1] < 0))
    .count(is_crossing => is_crossing)
}
