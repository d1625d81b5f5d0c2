// A piece of paper that takes translucent ink.
import splitmix
import ./geometry { Point, whole }

pub data Color { red: u8, green: u8, blue: u8 }

pub fn rgb(hex: u32) -> Color {
  Color { red: u8.wrap(hex >> 16), green: u8.wrap(hex >> 8), blue: u8.wrap(hex) }
}

pub const paper: Color = rgb(0xfffcf4)

// Where the nib is at one moment of a stroke, and how far it has spread.
pub data Dab { center: Point, radius: F64 }

// How far ink seeps past a dab's radius, in pixels.
pub const bleed = 0.6

pub type Canvas {
  pub readonly width: Size,
  pub readonly height: Size,
  pub readonly pixels: List<u8>,  // red, green and blue, a row at a time
  // How wet the current stroke has made each pixel. It's all zeros between strokes.
  wetness: List<u8>,
}

pub fn Canvas.new(width: Size, height: Size) -> Canvas {
  var pixels = List<u8>()
  for _ in 0..width * height { pixels.extend([paper.red, paper.green, paper.blue]) }
  Canvas { width, height, pixels, wetness: List.filled(width * height, u8(0)) }
}

pub fn Canvas.color_at(self, x: Int, y: Int) -> Color {
  require 0 <= x < @width and 0 <= y < @height

  at = (y * @width + x) * 3
  Color { red: @pixels[at], green: @pixels[at + 1], blue: @pixels[at + 2] }
}

// Ink is a filter: in each of red, green and blue it takes away a share of what's under it.
fn stain(under: u8, ink: u8, wetness: u8) -> u8 {
  claim result <= under
  claim if under > 0 and ink < 255 and wetness > 0 { result < under }
  claim if wetness == 0 { result == under }

  absorbed = (255 - Int(ink)) * Int(wetness)
  u8(Int(under) * (255 * 255 - absorbed) / (255 * 255))
}

// One stroke, from putting the pen down to lifting it. It stains each pixel once, so it's even
// along its length, and darker only where another stroke crosses it.
pub fn Canvas.stroke(edit self, dabs: [Dab], ink: Color) {
  // A stroke never lightens anything.
  claim @pixels.size == (old @pixels).size
  claim every at, byte in @pixels { byte <= (old @pixels)[at] }

  var wet = List<Int>()
  for at, dab in dabs { @drag(dabs[max(at - 1, 0)], dab, edit wet) }
  for pixel in wet {
    // The paper's fibers soak up the ink a little unevenly.
    soak = 228 + Int(splitmix.mix(u64(pixel)) % 28)
    wetness = u8(Int(replace(edit @wetness[pixel], 0)) * soak / 255)
    @pixels[pixel * 3] = stain(@pixels[pixel * 3], ink.red, wetness)
    @pixels[pixel * 3 + 1] = stain(@pixels[pixel * 3 + 1], ink.green, wetness)
    @pixels[pixel * 3 + 2] = stain(@pixels[pixel * 3 + 2], ink.blue, wetness)
  }
}

// Wets the pixels between two dabs, and adds those that were dry to `wet`.
fn Canvas.drag(edit self, from: Dab, to: Dab, edit wet: List<Int>) {
  reach = max(from.radius, to.radius) + 1
  low = from.center.min(to.center)
  high = from.center.max(to.center)
  along = to.center - from.center
  squared = along.length_squared()
  for y in max(whole(low.y - reach), 0)..min(whole(high.y + reach) + 1, @height) {
    for x in max(whole(low.x - reach), 0)..min(whole(high.x + reach) + 1, @width) {
      offset = geometry.point(F64(x), F64(y)) - from.center
      t = if squared > 0 { (offset.dot(along) / squared).clamp(0, 1) } else { 0.0 }
      depth = from.radius + (to.radius - from.radius) * t - (offset - along * t).length()
      wetness = u8(((depth + bleed) * 200).to_int_clamped(0, 255))
      pixel = y * @width + x
      if wetness > @wetness[pixel] {
        if @wetness[pixel] == 0 { wet.push(pixel) }
        @wetness[pixel] = wetness
      }
    }
  }
}

// Leaves bare paper inside the outlines, as if whatever is behind them had been drawn around them.
pub fn Canvas.clear(edit self, outlines: [List<Point>]) {
  for at in @pixels_inside(outlines) {
    @pixels[at] = paper.red
    @pixels[at + 1] = paper.green
    @pixels[at + 2] = paper.blue
  }
}

// Puts back what was inside the outlines, as if everything since had been drawn around them.
pub fn Canvas.restore(edit self, outlines: [List<Point>], earlier: Canvas) {
  require earlier.width == @width and earlier.height == @height

  for at in @pixels_inside(outlines) {
    for byte in at..at + 3 { @pixels[byte] = earlier.pixels[byte] }
  }
}

// The index of each one's first byte.
fn Canvas.pixels_inside(self, outlines: [List<Point>]) -> List<Int> {
  var found = List<Int>()
  box = geometry.bounds(outlines)
  for y in box.low.y.to_int_clamped(0, @height)..(box.high.y + 1).to_int_clamped(0, @height) {
    for span in geometry.spans(outlines, F64(y)) {
      for x in max(whole(span.from) + 1, 0)..min(whole(span.to) + 1, @width) {
        found.push((y * @width + x) * 3)
      }
    }
  }

  found
}
