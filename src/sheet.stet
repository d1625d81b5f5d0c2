// Draws every frame, and lays them out as one PPM picture.
import splitmix
import ./canvas { Canvas, Dab, rgb }
import ./creature { Creature }
import ./geometry { Place }
import ./scenes
import ./sketch { Sketch }
import ./spelling { Letter }
import ./storyboard { Frame, columns }

pub fn render(letters: [Letter], seed: u64) -> List<u8> uses nothing {
  growler = creature.grow(letters, seed)
  var pictures = List<Canvas>()
  for number, frame in storyboard.frames(letters.size) {
    // Each frame wobbles in its own way, as if it had been drawn again by hand.
    pictures.push(draw_frame(growler, frame, splitmix.mix(seed) +% u64(number)))
  }

  to_ppm(pictures)
}

fn draw_frame(growler: Creature, frame: Frame, wobble: u64) -> Canvas {
  var page = Sketch.new(scenes.width, scenes.height, wobble)
  scenes.draw(edit page, growler, frame)

  // The frames are ruled off like the squares of an exercise book.
  var picture = copy page.canvas
  (right, bottom) = (F64(scenes.width - 1), F64(scenes.height - 1))
  rule = Place.at(0, 0).path([(right, 0), (right, bottom), (0, bottom)])
  picture.stroke(rule.map(center => Dab { center, radius: 1 }), rgb(0xc4dcf4))
  picture
}

fn to_ppm(pictures: [Canvas]) -> List<u8> {
  require pictures.size % columns == 0

  rows = pictures.size / columns
  var ppm = concat(["P6\n{columns * scenes.width} {rows * scenes.height}\n255\n"])
  line_size = scenes.width * 3
  for row in pictures.chunks(columns) {
    for y in 0..scenes.height {
      for picture in row {
        ppm.extend(picture.pixels[y * line_size..(y + 1) * line_size])
      }
    }
  }

  ppm
}
