// Lays the letters' beats and the exam's noises out on the cues' timeline, as one WAV.
import parallel
import ./beats
import ./cues { Cue, beat_ms }
import ./exam
import ./geometry { fraction }
import ./spelling { Letter }
import ./storyboard { Frame }
import ./voice { Voice }
import ./wav { Sample, samples_per_second }

pub const max_letters = 1000

// Every cue is a whole number of 10 ms, which is 441 samples, so its times never need rounding.
fn samples_in(ms: Int) -> Int { ms * samples_per_second / 1000 }

const beat_size: Int = samples_in(beat_ms)

// Each passage takes over from the one before during its first 8 ms, so that there's no click.
const join_size: Int = samples_in(8)

// One letter's beat, or one frame of the exam. `start` counts samples.
data Passage { source: Source, start: Int }
type Source = letter(Letter) | exam(Frame)

// What can be heard at one moment.
data Audible { current: Passage, fading: Passage? }

pub fn render(letters: [Letter], seed: u64) -> List<u8> uses nothing {
  require letters.size <= max_letters

  // It's a whole WAV that's exactly as long as the cues, and nothing in it reaches full scale.
  spec story = cues.timeline(letters.size)
  spec count = cues.end_of(story[story.size - 1]) * 441 / 10
  claim wav.is_whole_wav(result, count)
  claim every at in 0..count { -32_767 < wav.sample_in(result, at) < 32_767 }
  claim every at in 0..count {
    if sample_at(story, letters, Voice(seed), at) returns sample {
      wav.sample_in(result, at) == sample
    }
  }

  (timeline, voice) = (cues.timeline(letters.size), Voice(seed))
  last = timeline[timeline.size - 1]
  size = samples_in(last.start_ms + last.length_ms)
  prove size == count
  wav.encode(parallel.filled_by(size, at => sample_at(timeline, letters, voice, at)))
}

fn sample_at(timeline: [Cue], letters: [Letter], voice: Voice, at: Int) -> Sample {
  proved require cues.keeps_time(timeline, letters.size)

  // While a growl frame is up its letters take turns, and after 10 ms of a turn only that letter
  // is heard.
  claim every cue in timeline {
    if is_during(cue, at) and cue.frame is :sounding(run) {
      spec elapsed = at - cue.start_ms * 441 / 10
      spec position = run.first + elapsed / 7056
      run.first <= position < run.end
        and if elapsed % 7056 >= 441 {
          result == beats.sample(
            letters[position],
            voice,
            fraction(at, 44_100),
            fraction(elapsed % 7056, 7056),
          )
        }
    }
  }

  claim every cue in timeline {
    if is_during(cue, at) and cue.frame is :mortified(_) and at >= cue.start_ms * 441 / 10 + 441 {
      result == 0
    }
  }

  // The spelling has no say in a sample, except through the passages that are audible then.
  claim audible_at(timeline, letters, at) returns _
  claim audible_at(timeline, letters, at).sample(voice, at) returns _
  claim result == audible_at(timeline, letters, at).sample(voice, at)

  audible_at(timeline, letters, at).sample(voice, at)
}

fn audible_at(timeline: [Cue], letters: [Letter], at: Int) -> Audible {
  proved require cues.keeps_time(timeline, letters.size)

  current = passage_at(timeline, letters, at)
  is_joining = at - current.start < join_size and current.start > 0
  fading = if is_joining { some(passage_at(timeline, letters, current.start - 1)) } else { none }
  Audible { current, fading }
}

fn Audible.sample(self, voice: Voice, at: Int) -> Sample {
  current = @current.sample(voice, at)
  fading = @fading else return current
  age = at - @current.start
  (fading.sample(voice, at) * (join_size - age) + current * age) / join_size
}

fn passage_at(timeline: [Cue], letters: [Letter], at: Int) -> Passage {
  proved require cues.keeps_time(timeline, letters.size)
  claim is_in_step(result, letters, at)
  claim every cue in timeline {
    if is_during(cue, at) and cue.frame is not :sounding(_) {
      result.source == :exam(cue.frame) and result.start == cue.start_ms * 441 / 10
    }
  }

  number = timeline.find_last_where(cue => samples_in(cue.start_ms) <= at)
    else panic("the first cue starts at 0")
  cue = timeline[number]
  start = samples_in(cue.start_ms)
  :sounding(run) = cue.frame else return Passage { source: :exam(cue.frame), start }
  heard = (at - start) / beat_size
  Passage { source: :letter(letters[run.first + heard]), start: start + heard * beat_size }
}

fn Passage.sample(self, voice: Voice, at: Int) -> Sample {
  match @source {
    :letter(letter) => beats.sample(
      letter,
      voice,
      fraction(at, samples_per_second),
      fraction(at - @start, beat_size),
    )
    :exam(frame) => exam.sample(frame, voice, fraction(at - @start, samples_per_second))
  }
}

spec fn beat_start(position: Int) -> Int { 198_450 + 7056 * position }

spec fn is_during(cue: Cue, at: Int) -> Bool {
  cue.start_ms * 441 / 10 <= at < cues.end_of(cue) * 441 / 10
}

// The letters have 7,056 samples each, in order, from 4,500 ms on, and no others.
spec fn is_in_step(passage: Passage, letters: [Letter], at: Int) -> Bool {
  position = (at - beat_start(0)) / 7056
  0 <= passage.start <= at and match passage.source {
    :letter(letter) => letters.get(position) == letter and passage.start == beat_start(position)
    :exam(_) => at < beat_start(0) or passage.start >= beat_start(letters.size)
  }
}

// If two spellings differ in one letter, their sounds differ only in its beat and the next 10 ms.
pub proof fn other_beats_stay(
  timeline: [Cue],
  a: [Letter],
  b: [Letter],
  changed: Size,
  voice: Voice,
  at: Size,
) {
  require cues.keeps_time(timeline, a.size) and a.size == b.size
  require every position in 0..a.size { position == changed or a[position] == b[position] }
  require at < beat_start(changed) or at >= beat_start(changed + 1) + 441
  claim if sample_at(timeline, a, voice, at) returns before {
    if sample_at(timeline, b, voice, at) returns after { before == after }
  }

  prove if audible_at(timeline, a, at) returns in_a {
    if audible_at(timeline, b, at) returns in_b { in_a == in_b }
  }
}
