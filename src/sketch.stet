// Draws on a canvas as a hand with a felt-tip would: wobbly lines, and hasty coloring.
//
// Every unsteadiness depends on the seed and on where the pen is, and never on what was drawn
// before. So changing one thing in a picture leaves the rest of it exactly as it was.
import shading
import splitmix
import ./canvas { Canvas, Color, Dab }
import ./geometry { Place, Point, point, whole }
import ./pens { Pen }

pub type Sketch { pub readonly canvas: Canvas, seed: u64 }

pub fn Sketch.new(width: Size, height: Size, seed: u64) -> Sketch {
  Sketch { canvas: Canvas.new(width, height), seed }
}

// How far a line strays from where it's meant to be, across or down.
pub const max_wobble = 2.0

// How far a part's wobble and its stray coloring can get from its outline.
pub const ink_margin = 12.0

// Whether a shape with these corners stays on the paper.
pub fn Sketch.has_room_for(self, corners: [Point]) -> Bool {
  margin = point(ink_margin, ink_margin)
  size = point(F64(@canvas.width), F64(@canvas.height))
  room = geometry.Bounds { low: margin, high: size - margin }
  corners.all(corner => room.has(corner))
}

// A number from -1 to 1, which is always the same for one seed and key.
pub fn jitter(seed: u64, key: Int) -> F64 {
  F64(splitmix.mix(splitmix.mix(seed) +% u64.wrap(key)) >> 40) / F64(1 << 23) - 1
}

// Like `jitter`, but it changes smoothly across the page, over about `size` pixels.
fn Sketch.drift(self, spot: Point, size: F64, key: Int) -> F64 {
  start = point(jitter(@seed, key), jitter(@seed, -key)) * 200
  F64(shading.noise((spot / size + start).to_f32())) * 2 - 1
}

pub fn Sketch.wobbled(self, line: [Point]) -> List<Point> {
  geometry.subdivide(line, 6)
    .map(spot => spot + point(@drift(spot, 26, 1), @drift(spot, 26, 2)) * max_wobble)
}

// The pressure runs from -1 to 1.
fn nib_radius(pen: Pen, pressure: F64) -> F64 { pen.width * (0.5 + 0.09 * pressure) }

// No ink gets this far from the middle of the nib.
pub fn ink_reach(pen: Pen) -> F64 { nib_radius(pen, 1) + canvas.bleed }

fn Sketch.press(edit self, line: [Point], pen: Pen) {
  dabs = line.map(center => Dab { center, radius: nib_radius(pen, @drift(center, 40, 3)) })
  @canvas.stroke(dabs, pen.color)
}

pub fn Sketch.line(edit self, line: [Point], pen: Pen) { @ink(@wobbled(line), pen) }

// Follows a line that has its wobble already.
pub fn Sketch.ink(edit self, wobbly: [Point], pen: Pen) {
  @press(wobbly, pen)

  // Ink pools where the pen first rests.
  @press(wobbly.first_items(1), pen.scaled(0.9))
}

pub fn Sketch.dot(edit self, spot: Point, pen: Pen) { @line([spot], pen) }

// The pen goes a little past where it started, which leaves a dark overlap.
pub fn Sketch.outline(edit self, outline: [Point], pen: Pen) {
  around = @wobbled(outline + outline.first_items(1))
  @press(around, pen)
  @press(around.first_items(4), pen.scaled(0.9))
}

pub fn Sketch.clear(edit self, outlines: [List<Point>]) {
  @canvas.clear(outlines.map(outline => @wobbled(outline + outline.first_items(1))))
}

pub fn Sketch.restore(edit self, outlines: [List<Point>], earlier: Canvas) {
  @canvas.restore(outlines.map(outline => @wobbled(outline + outline.first_items(1))), earlier)
}

// Something solid, which hides what's behind it.
pub fn Sketch.shape(edit self, outline: List<Point>, fill: Color?, pen: Pen = pens.outline) {
  @clear([outline])
  if fill is some(color) { @color_in([outline], color, pen.width * 2.2) }
  @outline(outline, pen)
}

// Color with no outline. It goes on bare paper, since pink on top of green would be mud.
pub fn Sketch.patch(edit self, outline: List<Point>, color: Color, nib: F64) {
  @clear([outline])
  @color_in([outline], color, nib)
}

// Several outlines that make up one solid thing. Each is only inked where it's outside the others,
// and for a little way beyond, which leaves a crease where two of them meet.
pub fn Sketch.merged(edit self, outlines: [List<Point>], fill: Color, pen: Pen) {
  @clear(outlines)
  @color_in(outlines, fill, pen.width * 2.2)
  boxes = outlines.map(outline => geometry.bounds([outline]))
  for own, outline in outlines {
    around = geometry.subdivide(outline + outline.first_items(1), 4)
    is_bare = around.map(spot => not is_covered(spot, outlines, boxes, own))
    var run = List<Point>()
    for at, spot in around {
      is_inked = is_bare[max(at - 1, 0)..min(at + 2, around.size)].has(true)
      if is_inked { run.push(spot) }
      if not is_inked or at == around.size - 1 { @line(replace(edit run, []), pen) }
    }
  }
}

// Whether any outline but `own` covers the spot.
fn is_covered(spot: Point, outlines: [List<Point>], boxes: [geometry.Bounds], own: Int) -> Bool {
  for at, box in boxes {
    if at == own or not box.has(spot) { continue }
    spans = geometry.spans(outlines[at..at + 1], spot.y)
    if spans.any(span => span.from < spot.x < span.to) { return true }
  }

  false
}

// Colors with slanting strokes of a broad nib. They overlap in darker streaks, and each one stops
// short of the edge or runs over it.
pub fn Sketch.color_in(edit self, outlines: [List<Point>], color: Color, nib: F64) {
  // In these coordinates the strokes are level.
  slant = Place.at(0, 0).turned(-1.0 + 0.15 * jitter(@seed, 4))
  level = outlines.map(outline => {
    outline.map(spot => point(spot.dot(slant.across), spot.dot(slant.down)))
  })

  box = geometry.bounds(level)
  gap = nib * 0.8
  for row in whole(box.low.y / gap)..=whole(box.high.y / gap) + 1 {
    y = (F64(row) + 0.14 * jitter(@seed, row * 8)) * gap
    for span in geometry.spans(level, y) {
      slop = min(nib * 0.75, (span.to - span.from) * 0.25)
      from = span.from + slop * (0.3 + jitter(@seed, row * 8 + 1))
      to = span.to - slop * (0.3 + jitter(@seed, row * 8 + 2))
      stroke =
        stops(from, to).map(x => slant.point(x, y + @drift(point(x, y * 9), 50, 5) * nib / 7))
      @press(stroke, Pen { color, width: nib })
    }
  }
}

// The two ends, and the multiples of 12 between them. Moving one end leaves the rest in place.
fn stops(from: F64, to: F64) -> List<F64> {
  var found: List<F64> = [from]
  for step in whole(from / 12) + 1..=whole(to / 12) { found.push(F64(step * 12)) }
  found + [to]
}
