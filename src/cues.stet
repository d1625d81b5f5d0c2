// When each frame of the sheet is up.
import ./scenes
import ./storyboard { Frame, columns }

// How long one letter sounds.
pub const beat_ms = 160

pub data Cue { frame: Frame, start_ms: Int, length_ms: Int }

table length_ms(frame: Frame) -> Int {
  :peeking(_)        => 300
  :tiptoeing(_)      => 150
  :holding_breath(_) => 300
  :sounding(run)     => beat_ms * (run.end - run.first)
  :mortified(_)      => 300
  :comforted(_)      => 500
}

pub fn timeline(letter_count: Size) -> List<Cue> {
  var cues = List<Cue>(), start_ms = 0
  for frame in storyboard.frames(letter_count) {
    cues.push(Cue { frame, start_ms, length_ms: length_ms(frame) })
    start_ms += length_ms(frame)
  }

  cues
}

table scene(frame: Frame) -> Text {
  :peeking(_)        => "peek"
  :tiptoeing(_)      => "tiptoe"
  :holding_breath(_) => "hold"
  :sounding(run)     => "growl {run.first + 1}-{run.end}"
  :mortified(_)      => "mortified"
  :comforted(_)      => "comfort"
}

// A line for each frame: its number, its left and top, its start and length, and its scene.
pub fn render(letter_count: Size) -> Text uses nothing {
  var text = ""
  for at, cue in timeline(letter_count) {
    (left, top) = (at % columns * scenes.width, at / columns * scenes.height)
    text.add("{at + 1} {left} {top} {cue.start_ms} {cue.length_ms} {scene(cue.frame)}\n")
  }

  text
}
