// Shares a row of letters out among frames, or among stretches of body.

// The letters from `first` up to, but not including, `end`.
pub data Run { first: Int, end: Int }

// Splits `count` letters into runs of nearly equal size: one for each letter if `most` allows it.
pub fn split(count: Size, most: Int) -> List<Run> {
  require 1 <= most <= 1000
  claim result.size == min(count, most)

  // Together the runs hold every letter once, in order.
  claim if count > 0 {
    result[0].first == 0 and result[result.size - 1].end == count
  }

  claim every at in 1..result.size { result[at].first == result[at - 1].end }
  claim every run in result { 0 <= run.first < run.end <= count }
  claim if count <= most {
    every at, run in result { run.first == at and run.end == at + 1 }
  }

  runs = min(count, most)
  if runs == 0 { return [] }
  List.filled_by(runs, at => Run { first: at * count / runs, end: (at + 1) * count / runs })
}

expect split(7, 3) == [Run { first: 0, end: 2 }, Run { first: 2, end: 4 }, Run { first: 4, end: 7 }]
expect split(2, 3) == [Run { first: 0, end: 1 }, Run { first: 1, end: 2 }]
