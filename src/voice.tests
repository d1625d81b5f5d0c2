import ./listening { loudness, peak, pitch, steepest, strength }

fn recorded(count: Int, noise: fn(F64) -> F64) -> List<F64> {
  List.filled_by(count, at => noise(F64(at) / 44_100))
}

test "every seed has a low voice, and a roll of 20 to 35 a second" (seed: u64) {
  expect 80 < Voice(seed).pitch < 130 and 20 < Voice(seed).roll_rate < 35
}

test "a few dozen seeds each have a pitch of their own" {
  expect Set.of(List.filled_by(40, seed => Voice(u64(seed)).pitch.bits())).size == 40
}

test "a resonance keeps its pitch, and is strongest at its harmonic" {
  sound = recorded(4410, time => resonance(100 * time, 4.2, 3))
  expect pitch(sound[..1500]).is_near(100, 1)
  expect strength(sound, 400) > strength(sound, each(100.0, 200, 300, 500, 600, 700))
}

test "a burst starts and ends at nothing" {
  expect burst(each(-1.0, 0, 1, 2)) == 0
  expect burst(each(0.001, 0.99)) < 0.03
  expect peak(recorded(44_100, time => burst(time))).is_near(1, 0.02)
}

test "bubbles and hiss are heard, and never jump" (seed: u64) {
  voice = Voice(seed)
  for sound in [recorded(8000, t => voice.gurgle(t)), recorded(8000, t => voice.hiss(t, 800))] {
    expect loudness(sound) > 0.15 and steepest(sound) < 0.3
  }
}
