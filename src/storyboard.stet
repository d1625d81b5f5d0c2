// Which frames a sheet has, in reading order.

pub const columns = 6

pub type Step = Int where 0 <= it < columns
pub type Frame = peeking(Step) | tiptoeing(Step) | holding_breath(Step)

pub fn frames() -> List<Frame> {
  row(step => :peeking(step)) + row(step => :tiptoeing(step)) + row(step => :holding_breath(step))
}

fn row(frame_at: fn(Step) -> Frame) -> List<Frame> {
  List.filled_by(columns, step => frame_at(step))
}
