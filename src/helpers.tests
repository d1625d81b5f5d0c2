// What the tests of pictures share.
import random
import ./canvas { Canvas, Color, paper }
import ./creature { Creature }
import ./geometry { Point, point }
import ./spelling

pub fn grown(typed: Str, seed: u64 = 1) -> Creature { creature.grow(spelling.read(typed), seed) }

// A spelling of keys that are hit at random.
pub fn mash(keys: Str, count: Size, edit rng: random.Rng) -> Text {
  choices = keys.char_list()
  List.filled_by(count, _ => "{choices[rng.below(choices.size)]}").join("")
}

// The pixels in which two pictures of one size differ.
pub fn differences(a: Canvas, b: Canvas) -> List<Point> {
  var found = List<Point>()
  for y in 0..a.height {
    for x in 0..a.width {
      if a.color_at(x, y) != b.color_at(x, y) { found.push(point(F64(x), F64(y))) }
    }
  }

  found
}

// The pixels that have any ink on them.
pub fn inked(picture: Canvas) -> List<Point> {
  differences(picture, Canvas.new(picture.width, picture.height))
}

// The pixels that have one coat of this ink on bare paper, and nothing else.
pub fn painted(picture: Canvas, ink: Color) -> List<Point> {
  var found = List<Point>()
  for y in 0..picture.height {
    for x in 0..picture.width {
      if is_coat_of(picture.color_at(x, y), ink) { found.push(point(F64(x), F64(y))) }
    }
  }

  found
}

pub fn is_coat_of(color: Color, ink: Color) -> Bool {
  is_stain_of(color.red, ink.red, paper.red)
    and is_stain_of(color.green, ink.green, paper.green)
    and is_stain_of(color.blue, ink.blue, paper.blue)
}

// The paper soaks up between 88 and 100 percent of the ink.
fn is_stain_of(shade: Int, ink: Int, under: Int) -> Bool {
  under * ink / 255 <= shade <= under * (255 - (255 - ink) * 88 / 100) / 255
}

pub fn middle(spots: [Point]) -> Point {
  point(spots.sum(spot => spot.x), spots.sum(spot => spot.y)) / F64(spots.size)
}
