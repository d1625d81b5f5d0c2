import ./helpers { inked }

test "every letter and digit has a glyph of its own" {
  symbols = "abcdefghijklmnopqrstuvwxyzABCDEFGHIJKLMNOPQRSTUVWXYZ0123456789?!.,- й".char_list()
  expect Set.of(symbols.map(symbol => "{strokes(symbol)}")).size == symbols.size
  for symbol in symbols {
    (width, lines) = glyph(symbol, Place.at(0, 0))
    expect 0 <= width <= 8 and lines.all(line => line.size > 0)
  }
}

test "text is centered, and stands on its baseline" {
  var sketch = Sketch.new(300, 100, 1)
  write(edit sketch, "HUH", Place.at(150, 80).scaled(8), pens.detail)
  box = geometry.bounds([inked(sketch.canvas)])
  expect (box.low.x + box.high.x - 300).abs() < 8
  expect 18 < box.low.y < 26 and 78 < box.high.y < 86
}
