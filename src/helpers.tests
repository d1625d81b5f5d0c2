// What the tests of pictures share.
import random
import ./canvas { Canvas, Color, paper }
import ./creature { Creature }
import ./geometry { Point, point }
import ./spelling

pub fn grown(typed: Str, seed: u64 = 1) -> Creature { creature.grow(spelling.read(typed), seed) }

// A spelling of keys that are hit at random.
pub fn mash(keys: Str, count: Size, edit rng: random.Rng) -> Text {
  choices = keys.char_list()
  List.filled_by(count, _ => "{choices[rng.below(choices.size)]}").join("")
}

// The columns and rows from `left` and `top` up to, but not including, `right` and `bottom`.
pub data Window { left: Int, top: Int, right: Int, bottom: Int }

// The pixels in which two pictures of one size differ, anywhere or just in a window.
pub fn differences(a: Canvas, b: Canvas, window: Window? = none) -> List<Point> {
  area = window else Window { left: 0, top: 0, right: a.width, bottom: a.height }
  var found = List<Point>()
  for y in area.top..area.bottom {
    for x in area.left..area.right {
      if a.color_at(x, y) != b.color_at(x, y) { found.push(point(F64(x), F64(y))) }
    }
  }

  found
}

pub fn check_all_differ(pictures: [Canvas], by_pixels: Int, window: Window? = none) {
  for at, picture in pictures {
    for other in pictures[..at] { expect differences(picture, other, window).size > by_pixels }
  }
}

// The pixels that have any ink on them.
pub fn inked(picture: Canvas) -> List<Point> {
  differences(picture, Canvas.new(picture.width, picture.height))
}

// The pixels that have one coat of this ink on bare paper, and nothing else.
pub fn painted(picture: Canvas, ink: Color) -> List<Point> {
  var found = List<Point>()
  for y in 0..picture.height {
    for x in 0..picture.width {
      if is_coat_of(picture.color_at(x, y), ink) { found.push(point(F64(x), F64(y))) }
    }
  }

  found
}

pub fn is_coat_of(color: Color, ink: Color) -> Bool {
  is_stain_of(color.red, ink.red, paper.red)
    and is_stain_of(color.green, ink.green, paper.green)
    and is_stain_of(color.blue, ink.blue, paper.blue)
}

// The paper soaks up between 88 and 100 percent of the ink.
fn is_stain_of(shade: Int, ink: Int, under: Int) -> Bool {
  under * ink / 255 <= shade <= under * (255 - (255 - ink) * 88 / 100) / 255
}

// Each handwritten letter's ink, from the left. Ink counts as one letter unless this many bare
// columns part it.
pub fn split_into_letters(ink: [Point], bare_columns: F64 = 2) -> List<List<Point>> {
  var letters = List<List<Point>>(), last_x = -F64.infinity()
  for spot in ink.sorted_by(one => one.x) {
    if spot.x - last_x > bare_columns { letters.push([]) }
    letters[letters.size - 1].push(spot)
    last_x = spot.x
  }

  letters
}

pub fn middle(spots: [Point]) -> Point {
  point(spots.sum(spot => spot.x), spots.sum(spot => spot.y)) / F64(spots.size)
}
