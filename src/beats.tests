import ./listening { above, crossings, envelope, every_kind, flutter_rate, loudness, pitch }
import ./spelling

type Position = Int where 0 <= it < 1000

// One letter's beat, at a position in the growl.
fn beat(typed: Char, seed: u64, position: Position = 0) -> List<F64> {
  (letter, voice) = (spelling.read("{typed}")[0], Voice(seed))
  List.filled_by(7056, at => {
    F64(sample(letter, voice, 4.5 + 0.16 * F64(position) + F64(at) / 44_100, F64(at) / 7056))
  })
}

test "the sample of letters has every kind" {
  expect Set.of(spelling.read(every_kind + " ").map(letter => letter.feature())).size
    == Feature.all.size
}

test "an r flutters deeply, 20 to 35 times a second" (seed: u64, position: Position) {
  sound = beat('r', seed, position)
  levels = envelope(sound, 12)
  expect 20 <= flutter_rate(sound) <= 35
  expect (levels.max() else 0) > 2 * (levels.min() else 0)
}

test "an o is smooth, and has nothing sharp in it" (seed: u64, position: Position) {
  sound = beat('o', seed, position)
  expect envelope(sound, 20).all(level => (level / loudness(sound)).is_near(1, 0.1))
  expect loudness(above(sound, 2000)) < 0.1 * loudness(sound)
}

fn expect_rise(sound: [F64]) {
  pitches = [1000, 3000, 5000].map(at => pitch(sound[at..][..1100]))
  expect pitches[0] < pitches[1] < pitches[2] and pitches[2] > 2.0.sqrt() * pitches[0]

  // The whole sound rises, and not just a note under overtones that stay where they are.
  expect F64(crossings(sound[4400..6600])) > 2.0.sqrt() * F64(crossings(sound[500..2700]))
}

test "a question mark rises by at least half an octave" (seed: u64, position: Position) {
  expect_rise(beat('?', seed, position))
}

// In this voice, a third harmonic once drowned the note.
test "a question mark has a clear note" { expect_rise(beat('?', 11)) }

test "no letter is shrill, and every one carries on small speakers" (
  seed: u64,
  position: Position,
) {
  for typed in every_kind.chars {
    sound = beat(typed, seed, position)
    expect loudness(above(sound, 200)) > 1500
    expect loudness(above(sound, 4000)) < 0.35 * loudness(sound)
  }
}

// How a beat's sound is shared among octaves, and among eighths of its time, whatever its volume.
fn fingerprint(sound: [F64]) -> List<F64> {
  bands = [200.0, 400, 800, 1600, 3200].map(hertz => 2 * loudness(above(sound, hertz)))
  eighths = List.filled_by(8, at => loudness(sound[882 * at..][..882]))
  (bands + eighths).map(level => level / loudness(sound)) + [pitch(sound[1000..][..1500]).log2()]
}

test "each kind of part sounds different" {
  seed = each(u64(1), 2, 3)
  kinds = every_kind.char_list()
  prints = kinds.map(typed => fingerprint(beat(typed, seed)))
  var alike = List<(Char, Char)>()
  for a in 0..kinds.size {
    for b in 0..a {
      distance = List.filled_by(14, at => (prints[a][at] - prints[b][at]).abs()).sum()
      if distance < 0.6 { alike.push((kinds[a], kinds[b])) }
    }
  }

  expect alike == []
}

test "another seed is another voice" {
  expect not pitch(beat('o', 1)[..1500]).is_near(pitch(beat('o', 2)[..1500]), 5)
}
