// Which frames a sheet has, in reading order.

pub const columns = 6

pub type Step = Int where 0 <= it < columns
pub type Frame = holding_breath(Step)

pub fn frames() -> List<Frame> { List.filled_by(columns, step => Frame.holding_breath(step)) }
