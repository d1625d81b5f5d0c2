test "at any length, the cues have no gaps, and name every letter once" {
  count = each(1, 29, 30, 61, 1001, 131_000)
  var next_ms = 0, next_letter = 1
  for line in render(count).lines() {
    words = line.split(' ').list()
    length = words[4].to_int() else panic("a length is a number")
    expect words[3] == "{next_ms}"
    next_ms += length
    if words[5] == "growl" {
      expect length % 160 == 0 and words[6] == "{next_letter}-{next_letter + length / 160 - 1}"
      next_letter += length / 160
    }
  }

  expect next_letter == count + 1
}
