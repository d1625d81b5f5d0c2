// When each frame of the sheet is up.
import ./scenes
import ./storyboard { Frame, columns }

// How long one letter sounds.
pub const beat_ms = 160

pub data Cue { frame: Frame, start_ms: Int, length_ms: Int }

table length_ms(frame: Frame) -> Int {
  :peeking(_)        => 300
  :tiptoeing(_)      => 150
  :holding_breath(_) => 300
  :sounding(run)     => beat_ms * (run.end - run.first)
  :mortified(_)      => 300
  :comforted(_)      => 500
}

pub fn timeline(letter_count: Size) -> List<Cue> {
  // There's a cue for each of the sheet's frames, in order, and each starts as the last one ends.
  spec story = storyboard.frames(letter_count)
  claim result.size == story.size
  claim every at, cue in result { cue.frame == story[at] and has_right_length(cue) }
  claim result[0].start_ms == 0
  claim every at in 1..result.size { result[at].start_ms == end_of(result[at - 1]) }
  claim keeps_time(result, letter_count)

  var cues = List<Cue>(), start_ms = 0
  frames = storyboard.frames(letter_count)
  for at, frame in frames {
    invariant cues.size == at
    invariant start_ms == if at == 0 { 0 } else { end_of(cues[at - 1]) }
    invariant start_ms == start_of(frames, at, letter_count)
    invariant every done, cue in cues {
      cue.frame == frames[done]
        and has_right_length(cue)
        and cue.start_ms == if done == 0 { 0 } else { end_of(cues[done - 1]) }
        and fits_in(cue, letter_count)
        and end_of(cue) <= start_ms
    }

    invariant is_in_order(cues)

    cues.push(Cue { frame, start_ms, length_ms: length_ms(frame) })
    start_ms += length_ms(frame)
  }

  cues
}

pub spec fn end_of(cue: Cue) -> Int { cue.start_ms + cue.length_ms }

spec fn has_right_length(cue: Cue) -> Bool {
  cue.length_ms == match cue.frame {
    :peeking(_) | :holding_breath(_) | :mortified(_) => 300
    :tiptoeing(_) => 150
    :sounding(run) => 160 * (run.end - run.first)
    :comforted(_) => 500
  }
}

// When the frame with this number starts.
spec fn start_of(frames: [Frame], at: Int, letter_count: Int) -> Int {
  if at <= 18 { return 300 * at - 150 * (min(max(at, 6), 12) - 6) }
  if frames.get(at) is some(:sounding(run)) { return 4500 + 160 * run.first }
  4500
    + 160 * letter_count
    + 300 * (at - 18 - min(letter_count, 29))
    + 200 * max(at - (frames.size - 6), 0)
}

// All that the sound needs to know of the cues.
pub spec fn keeps_time(cues: [Cue], letter_count: Int) -> Bool {
  cues.size > 0
    and cues[0].start_ms == 0
    and cues[cues.size - 1].frame is :comforted(_)
    and cues[cues.size - 1].start_ms >= 4500 + 160 * letter_count
    and is_in_order(cues)
    and (every at in 1..cues.size { cues[at].start_ms == end_of(cues[at - 1]) })
    and every cue in cues { fits_in(cue, letter_count) }
}

spec fn is_in_order(cues: [Cue]) -> Bool {
  every later in 0..cues.size {
    every at in 0..later { end_of(cues[at]) <= cues[later].start_ms }
  }
}

// The growl starts at 4,500 ms, has 160 for each letter, and is up just while its frames are.
spec fn fits_in(cue: Cue, letter_count: Int) -> Bool {
  0 <= cue.start_ms < end_of(cue)
    and cue.start_ms % 10 == 0
    and cue.length_ms % 10 == 0
    and if cue.frame is :sounding(run) {
      0 <= run.first < run.end <= letter_count
        and cue.start_ms == 4500 + 160 * run.first
        and end_of(cue) == 4500 + 160 * run.end
    } else {
      end_of(cue) <= 4500 or cue.start_ms >= 4500 + 160 * letter_count
    }
}

table scene(frame: Frame) -> Text {
  :peeking(_)        => "peek"
  :tiptoeing(_)      => "tiptoe"
  :holding_breath(_) => "hold"
  :sounding(run)     => "growl {run.first + 1}-{run.end}"
  :mortified(_)      => "mortified"
  :comforted(_)      => "comfort"
}

// A line for each frame: its number, its left and top, its start and length, and its scene.
pub fn render(letter_count: Size) -> Text uses nothing {
  var text = ""
  for at, cue in timeline(letter_count) {
    (left, top) = (at % columns * scenes.width, at / columns * scenes.height)
    text.add("{at + 1} {left} {top} {cue.start_ms} {cue.length_ms} {scene(cue.frame)}\n")
  }

  text
}
