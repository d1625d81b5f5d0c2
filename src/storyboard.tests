fn letters_sounded(letter_count: Size) -> List<Run> {
  frames(letter_count).filter_map(frame => if frame is :sounding(run) { some(run) } else { none })
}

test "up to 29 letters each go off in a frame of their own, from the head down" {
  count = each(1..=29)
  expect letters_sounded(count) == List.filled_by(count, at => Run { first: at, end: at + 1 })
}

test "a longer growl shares its frames, and no letter is skipped or sounded twice" (extra: u16) {
  var next = 0
  for run in letters_sounded(30 + Int(extra)) {
    expect run.first == next and run.end > next
    next = run.end
  }

  expect next == 30 + Int(extra)
}

test "the rows are full, and the growl always ends in embarrassment" {
  story = frames(each(1..40))
  expect story.size % 6 == 0 and story.has(:mortified(5))
}

test "the last row is the biscuit's" {
  expect frames(each(1, 5, 6, 1000)).last_items(6)
    == List.filled_by(6, step => Frame.comforted(step))
}
