// Draws every frame, and lays them out as one PPM picture.
import parallel
import splitmix
import ./canvas { Canvas, Dab, rgb }
import ./creature { Creature }
import ./geometry { Place }
import ./scenes
import ./sketch { Sketch }
import ./spelling { Letter }
import ./storyboard { Frame, columns }

pub fn render(letters: [Letter], seed: u64) -> List<u8> uses nothing {
  // The sheet is a whole PPM picture, which has the storyboard's frames in reading order.
  spec story = storyboard.frames(letters.size)
  claim is_whole_ppm(result, story.size / 6)
  claim every number, frame in story {
    if draw_frame(creature.grow(letters, seed), frame, wobble_of(seed, number)) returns picture {
      shows(result, story.size / 6, number, picture.pixels)
    }
  }

  growler = creature.grow(letters, seed)
  frames = storyboard.frames(letters.size)
  to_ppm(
    parallel.filled_by(
      frames.size,
      number => draw_frame(growler, frames[number], wobble_of(seed, number)),
    )
  )
}

// Each frame wobbles in its own way, as if it had been drawn again by hand.
fn wobble_of(seed: u64, number: Size) -> u64 { splitmix.mix(seed) +% u64(number) }

fn draw_frame(growler: Creature, frame: Frame, wobble: u64) -> Canvas {
  var page = Sketch.new(scenes.width, scenes.height, wobble)
  scenes.draw(edit page, growler, frame)

  // The frames are ruled off like the squares of an exercise book.
  var picture = copy page.canvas
  (right, bottom) = (F64(scenes.width - 1), F64(scenes.height - 1))
  rule = Place.at(0, 0).path([(right, 0), (right, bottom), (0, bottom)])
  picture.stroke(rule.map(center => Dab { center, radius: 1 }), rgb(0xc4dcf4))
  picture
}

fn to_ppm(pictures: [Canvas]) -> List<u8> {
  require pictures.size % columns == 0
  require pictures.all(picture => picture.pixels.size == scenes.width * scenes.height * 3)
  claim is_whole_ppm(result, pictures.size / 6)
  claim every number, picture in pictures {
    shows(result, pictures.size / 6, number, picture.pixels)
  }

  rows = pictures.size / columns
  var ppm = concat(["P6\n{columns * scenes.width} {rows * scenes.height}\n255\n"])
  line_size = scenes.width * 3
  for row in 0..rows {
    invariant is_filled(ppm, pictures, row * 400 * 6)

    for y in 0..scenes.height {
      for column in 0..columns {
        invariant is_filled(ppm, pictures, (row * 400 + y) * 6 + column)

        ppm.extend(pictures[row * columns + column].pixels[y * line_size..(y + 1) * line_size])
      }
    }
  }

  ppm
}

spec fn header(rows: Int) -> [u8] {
  "P6\n3600 ".bytes + signed_decimal(400 * rows) + "\n255\n".bytes
}

// Whether there's a header for this many rows of frames, and then just the pixels that it promises.
spec fn is_whole_ppm(ppm: [u8], rows: Int) -> Bool {
  header(rows).is_prefix_of(ppm) and ppm.size == header(rows).size + 3600 * 400 * rows * 3
}

// Whether the frame with this number, in reading order, has these pixels.
spec fn shows(ppm: [u8], rows: Int, number: Int, pixels: [u8]) -> Bool {
  pixels.size == 400 * 1800 and every y in 0..400 {
    appears_at(
      ppm,
      pixels[y * 1800..(y + 1) * 1800],
      header(rows).size + strip_of(number, y) * 1800,
    )
  }
}

// A strip is one line of one frame, which is 1,800 bytes. This is how many come before it.
spec fn strip_of(number: Int, y: Int) -> Int { (number / 6 * 400 + y) * 6 + number % 6 }

// Whether the picture so far is the header and this many strips, each in its place.
spec fn is_filled(ppm: [u8], pictures: [Canvas], strips: Int) -> Bool {
  start = header(pictures.size / 6)
  start.is_prefix_of(ppm)
    and ppm.size == start.size + strips * 1800
    and every number, picture in pictures {
      picture.pixels.size == 400 * 1800 and every y in 0..400 {
        if strip_of(number, y) < strips {
          appears_at(
            ppm,
            picture.pixels[y * 1800..(y + 1) * 1800],
            start.size + strip_of(number, y) * 1800,
          )
        }
      }
    }
}
