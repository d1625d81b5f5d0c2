// Lays the letters' beats and the exam's noises out on the cues' timeline, as one WAV.
import parallel
import ./beats
import ./cues { Cue, beat_ms }
import ./exam
import ./geometry { fraction }
import ./spelling { Letter }
import ./storyboard { Frame }
import ./voice { Voice }
import ./wav { Sample, samples_per_second }

pub const max_letters = 1000

// Every cue is a whole number of 10 ms, which is 441 samples, so its times never need rounding.
fn samples_in(ms: Int) -> Int { ms * samples_per_second / 1000 }

const beat_size: Int = samples_in(beat_ms)

// Each passage takes over from the one before during its first 8 ms, so that there's no click.
const join_size: Int = samples_in(8)

// One letter's beat, or one frame of the exam. `start` counts samples.
data Passage { source: Source, start: Int }
type Source = letter(Int) | exam(Frame)

pub fn render(letters: [Letter], seed: u64) -> List<u8> uses nothing {
  require letters.size <= max_letters

  (timeline, voice) = (cues.timeline(letters.size), Voice(seed))
  size = samples_in(timeline.sum(cue => cue.length_ms))
  wav.encode(parallel.filled_by(size, at => sample_at(timeline, letters, voice, at)))
}

fn sample_at(timeline: [Cue], letters: [Letter], voice: Voice, at: Int) -> Sample {
  passage = passage_at(timeline, at)
  current = passage.sample(letters, voice, at)
  age = at - passage.start
  if age >= join_size or passage.start == 0 { return current }

  previous = passage_at(timeline, passage.start - 1).sample(letters, voice, at)
  (previous * (join_size - age) + current * age) / join_size
}

fn passage_at(timeline: [Cue], at: Int) -> Passage {
  cue = timeline.last_where(cue => samples_in(cue.start_ms) <= at)
    else panic("the first cue starts at 0")
  start = samples_in(cue.start_ms)
  :sounding(run) = cue.frame else return Passage { source: :exam(cue.frame), start }
  heard = (at - start) / beat_size
  Passage { source: :letter(run.first + heard), start: start + heard * beat_size }
}

fn Passage.sample(self, letters: [Letter], voice: Voice, at: Int) -> Sample {
  match @source {
    :letter(position) => beats.sample(
      letters[position],
      voice,
      fraction(at, samples_per_second),
      fraction(at - @start, beat_size),
    )
    :exam(frame) => exam.sample(frame, voice, fraction(at - @start, samples_per_second))
  }
}
