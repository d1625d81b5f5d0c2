import codec
import sha256
import unicode
import ./listening { above, envelope, every_kind, flutter_rate, loudness, peak, steepest }
import ./spelling

// The samples of a finished WAV.
fn played(typed: Str, seed: u64 = 1) -> List<F64> {
  render(spelling.read(typed), seed)[44..]
    .chunks(2)
    .map(pair => { F64(i16.wrap(Int(pair[0]) + 256 * Int(pair[1]))) })
}

// Part of the same, which is quicker to make.
fn excerpt(typed: Str, seed: u64, start_ms: Int, length_ms: Int) -> List<F64> {
  letters = spelling.read(typed)
  (timeline, voice) = (cues.timeline(letters.size), Voice(seed))
  List.filled_by(length_ms * 441 / 10, at => {
    F64(sample_at(timeline, letters, voice, start_ms * 441 / 10 + at))
  })
}

fn during(sound: [F64], start_ms: Int, length_ms: Int) -> [F64] {
  sound[start_ms * 441 / 10..][..length_ms * 441 / 10]
}

test "a spelling and a seed always give the same sound, and another seed gives another" {
  letters = spelling.read("grrrp")
  first = render(letters, 7)
  expect first.size == 758_564
  expect first == render(letters, 7) and first != render(letters, 8)
}

test "each letter is heard in its own beat, even where letters share a frame or a stretch" {
  count = each(1, 6, 31, 70)
  typed = "o-oo--O ".repeat(9).first_bytes(count)
  (sound, moan) = (played(typed), loudness(excerpt("o", 1, 4510, 150)))
  expect moan > 3000
  for at, letter in typed.bytes {
    middle = during(sound, 4510 + 160 * at, 150)
    if letter is '-' | ' ' {
      expect peak(middle) == 0
    } else {
      expected = if letter == 'O' { 2 * moan } else { moan }
      expect envelope(middle, 20).all(level => (level / expected).is_near(1, 0.1))
    }
  }
}

test "a changed letter changes its own beat, and nothing past 10 ms after it" {
  (at, other) = each((0, "?"), (1, "R"), (2, "o"), (3, "-"), (4, "Z"))
  typed = "grrrp"
  (before, after) = (played(typed), played(typed[..at] + other + typed[at + 1..]))
  (start, end) = ((4500 + 160 * at) * 441 / 10, (4670 + 160 * at) * 441 / 10)
  expect before[..start] == after[..start] and before[end..] == after[end..]
  expect before[start..end] != after[start..end]
}

test "a capital is half as loud again as its small letter, even after a loud one" (seed: u64) {
  set_time_limit(120s)
  for small in "abcdefghijklmnopqrstuvwxyzжø".chars {
    capital = unicode.upper_char(small)
    expect loudness(excerpt("R{capital}", seed, 4660, 160))
      >= 1.5 * loudness(excerpt("R{small}", seed, 4660, 160))
  }
}

test "rrr and ooo are each one unbroken noise" (seed: u64) {
  moan = excerpt("oooo", seed, 4510, 630)
  expect envelope(moan, 20).all(level => (level / loudness(moan)).is_near(1, 0.1))
  roll = excerpt("rrrr", seed, 4510, 630)
  expect F64(flutter_rate(roll)).is_near(Voice(seed).roll_rate, 1)
  expect envelope(roll, 10).all(level => level > 0.2 * loudness(roll))
}

// A click would be a step far steeper than any that the two noises take by themselves.
test "beats join each other, and silence, without a click" {
  other = each("O", "-", "M")
  for typed in every_kind.upper_ascii().chars {
    sound = excerpt("{other}{typed}{other}", 3, 4490, 500)
    for join in [441, 441 + 7056, 441 + 2 * 7056, 441 + 3 * 7056] {
      around = [sound[join - 60..join - 1], sound[join + 1..join + 60]].map(side => steepest(side))
      expect steepest(sound[join - 2..join + 2]) <= 1.5 * max(around[0], around[1]) + 100
    }
  }
}

test "after their first 10 ms, the mortified frames are dead silent" {
  (typed, length_ms) = each(("GRRRR", 300), ("OOOOOO", 1800), ("?", 1500))
  expect peak(during(played(typed), 4510 + 160 * typed.size, length_ms - 10)) == 0
}

test "the exam is heard in the frames that show it, and is quieter than any beat" (seed: u64) {
  set_time_limit(120s)
  sound = played(every_kind, seed)
  quietest = List.filled_by(30, at => loudness(during(sound, 4500 + 160 * at, 160))).min() else 0
  for cue in cues.timeline(30) {
    if cue.frame is :sounding(_) { continue }
    frame = during(sound, cue.start_ms, cue.length_ms)
    expect 2 * loudness(frame) < quietest
    if cue.frame is :comforted(0 | 1 | 2 | 4) {
      expect peak(frame) == 0
    } else if cue.frame is not :mortified(_) {
      expect loudness(above(frame, 200)) > 50
      expect peak(frame.last_items(100)) == 0
    }
  }
}

test "the sweater rustles on, the clock ticks, and the crunch is sharper than the snore" {
  sound = played("grrrp")
  step = each(0..6)
  expect envelope(during(sound, 300 * step + 50, 200), 20).all(level => level > 30)
  expect peak(during(sound, 2700 + 300 * step, 50)) > 2000
  expect peak(during(sound, 2750 + 300 * step, 250)) == 0
  (crunch, snore) = (during(sound, 7100, 500), during(sound, 8100, 500))
  expect loudness(above(crunch, 1500)) > 2 * loudness(above(snore, 1500))
}

// People keep their spellings and seeds, so a later version has to make the same sounds.
test "a spelling and a seed give the sound that they always have" {
  expect codec.hex(sha256.sha256(render(spelling.read(every_kind + "-R"), 1)))
    == "e16b7b7a78a2ebde0691ae3616e16a867185f7703b7f019fbc9c803bd17f3493"
}
