// Which frames a sheet has, in reading order.
import ./runs { Run }

pub const columns = 6

// The growl takes up to five rows, whose last frame is always left for the embarrassment.
const max_sounding_frames = 29

pub type Step = Int where 0 <= it < columns

pub type Frame =
  | peeking(Step)
  | tiptoeing(Step)
  | holding_breath(Step)
  | sounding(Run)
  | mortified(Step)
  | comforted(Step)

pub fn frames(letter_count: Size) -> List<Frame> {
  // There are five full rows, and another for each six frames of the growl.
  claim result.size == 30 + min(letter_count, 29) / 6 * 6

  // After the first three rows, each run of letters goes off in turn, and none goes off again.
  claim every at, run in runs.split(letter_count, 29) { result[18 + at] == :sounding(run) }
  claim every at, frame in result {
    (frame is :sounding(_)) == (18 <= at < 18 + min(letter_count, 29))
  }

  // It peeks, tiptoes and holds its breath first, is mortified after the growl, and is fed last.
  claim every step in 0..6 {
    result[step] == :peeking(step)
      and result[6 + step] == :tiptoeing(step)
      and result[12 + step] == :holding_breath(step)
      and result[result.size - 6 + step] == :comforted(step)
  }

  claim every at in 18 + min(letter_count, 29)..result.size - 6 { result[at] == :mortified(at % 6) }

  var story = row(step => :peeking(step)) + row(step => :tiptoeing(step))
  story += row(step => :holding_breath(step))
  story += runs.split(letter_count, max_sounding_frames).map(run => Frame.sounding(run))
  story += row(step => :mortified(step))[story.size % columns..]
  story + row(step => :comforted(step))
}

fn row(frame_at: fn(Step) -> Frame) -> List<Frame> {
  List.filled_by(columns, step => frame_at(step))
}
