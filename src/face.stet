// The head. It's drawn around (0, 0), about 120 wide and 100 tall, turned a little to the left.
import math { pi }
import ./canvas { Color, rgb }
import ./creature { Coat, Looks }
import ./geometry { Place }
import ./pens { Pen }
import ./sketch { Sketch }

pub type Lids = open | wide | squeezed | happy | asleep
pub type Mouth = smile | pursed | wobbly | gaping | chewing

// What a pose may change about a face. The rest is in the creature's `Looks`.
pub data Expression {
  lids: Lids = :open,
  mouth: Mouth = :smile,
  gaze: (F64, F64) = (0, 0),  // each from -1 to 1
  is_worried: Bool = true,
  is_flushed: Bool = false,
  puff: F64 = 0,   // how full of air the cheeks are, from 0 to 1
  droop: F64 = 0,  // how far the ears hang, from -1 (pricked up) to 1
}

pub table coat_color(coat: Coat) -> Color {
  :apricot   => rgb(0xffc890)
  :mint      => rgb(0xa6e8cc)
  :lilac     => rgb(0xd8c0f6)
  :sky       => rgb(0xacdaf8)
  :butter    => rgb(0xffe68a)
  :rose      => rgb(0xffc6d0)
  :pistachio => rgb(0xcce890)
}

const skull: List<(F64, F64)> = [
  (0, -50),
  (38, -41),
  (57, -8),
  (56, 24),
  (30, 46),
  (-4, 50),
  (-38, 44),
  (-60, 22),
  (-58, -10),
  (-38, -41),
]

pub fn draw(edit sketch: Sketch, head: Place, looks: Looks, expression: Expression) {
  coat = coat_color(looks.coat)
  for side in [-1.0, 1.0] {
    root = head.stretched(side, 1).moved(30, -36).turned(0.37 + 0.5 * expression.droop)
    draw_ear(edit sketch, root, looks)
  }

  var outlines: List<List<geometry.Point>> = [head.blob(skull)]
  cheek_x = 40 + 12 * expression.puff
  if expression.puff > 0 {
    for side in [-1.0, 1.0] {
      outlines.push(head.circle(side * cheek_x - 3, 22, 18 + 14 * expression.puff))
    }
  }

  sketch.merged(outlines, coat, pens.outline)
  if expression.is_flushed { sketch.patch(head.oval(-4, 12, 48, 28), rgb(0xffc4c4), 10) }

  for side in [-1.0, 1.0] {
    half = head.moved(-5, 0).stretched(side, 1)
    blush = 1 + 0.7 * expression.puff
    sketch.patch(half.oval(cheek_x, 22, 11 * blush, 7 * blush), pens.pink, 7)
    draw_eye(edit sketch, half.moved(23, -4), side, looks, expression)
  }

  draw_mouth(edit sketch, head.moved(-5, 25), looks, expression.mouth)
}

// Draws the right ear, which grows up from (0, 0). The left is its mirror image.
fn draw_ear(edit sketch: Sketch, root: Place, looks: Looks) {
  coat = coat_color(looks.coat)
  match looks.ears {
    :round => {
      sketch.shape(root.circle(2, -16, 22), coat)
      sketch.patch(root.circle(2, -18, 10), pens.pink, 7)
    }
    :floppy => sketch.shape(
      root.blob([(-12, 6), (-8, -16), (14, -26), (38, -14), (48, 10), (34, 20), (16, 6)]),
      coat,
    )
    :pointed => {
      sketch.shape(root.curve([(-20, 8), (-13, -22), (2, -44), (16, -20), (21, 12)]), coat)
      sketch.patch(root.oval(1, -15, 7, 13), pens.pink, 7)
    }
    :long => {
      sketch.shape(root.blob([(-8, 8), (-16, -28), (-5, -60), (13, -32), (8, 8)]), coat)
      sketch.patch(root.oval(-2, -26, 5, 19), pens.pink, 6)
    }
    :feelers => {
      sketch.line(root.curve([(-6, 2), (-10, -22), (0, -42)]), pens.outline)
      sketch.shape(root.circle(3, -48, 11), pens.pink, pens.detail.scaled(1.25))
    }
  }
}

// `eye` has x running away from the nose, and `side` is -1 for the left eye and 1 for the right.
fn draw_eye(edit sketch: Sketch, eye: Place, side: F64, looks: Looks, expression: Expression) {
  (width, height) = match looks.eyes {
    :round => (16.0, 16.5)
    :tall => (13.5, 19.0)
    :odd => (15.5 - 2.5 * side, 16.5 - 2.5 * side)
  }

  match expression.lids {
    :open | :wide => {
      is_wide = expression.lids == :wide
      white = eye.scaled(if is_wide { 1.15 } else { 1.0 }).oval(0, 0, width, height)
      sketch.shape(white, none, pens.detail)
      (gaze_x, gaze_y) = expression.gaze
      pupil = eye.stretched(side, 1).moved(gaze_x * width * 0.3, gaze_y * height * 0.3)
      size = width * if is_wide { 0.45 } else { 0.7 }
      sketch.dot(pupil.origin, Pen { color: pens.plum, width: 2 * size * eye.across.length() })
      sketch.clear([pupil.circle(-0.35 * size, -0.4 * size, 0.34 * size)])
    }
    :squeezed => sketch.line(eye.path([(11, -9), (-9, 1), (12, 8)]), pens.outline)
    :happy => sketch.line(eye.moved(0, 6).arc(12, 12, pi, 2 * pi), pens.outline)
    :asleep => sketch.line(eye.arc(13, 9, 0, pi), pens.outline)
  }

  if expression.is_worried {
    brow = eye.moved(0, -height - 9)
    sketch.line(brow.curve([(-10, -5), (-2, 0), (9, 2)]), pens.detail)
  }
}

fn draw_mouth(edit sketch: Sketch, lips: Place, looks: Looks, mouth: Mouth) {
  pen = pens.detail.scaled(1.15)
  match mouth {
    :smile => {
      if looks.has_tooth {
        sketch.shape(lips.path([(-1, 5), (8, 4), (8, 13), (0, 14)]), none, pens.detail.scaled(0.7))
      }

      sketch.line(lips.curve([(-13, -2), (-5, 4), (5, 4), (13, -2)]), pen)
    }
    :pursed => sketch.shape(lips.oval(0, 3, 5, 5.5), pens.red, pens.detail)
    :wobbly => sketch.line(lips.curve([(-15, 5), (-8, 0), (0, 5), (7, 0), (14, 5)]), pen)
    :gaping => {
      sketch.shape(lips.oval(0, 4, 14, 14), pens.red, pen)
      if looks.has_tooth {
        sketch.shape(lips.path([(-2, -9), (7, -8), (6, 0), (-1, 0)]), none, pens.detail.scaled(0.7))
      }
    }
    :chewing => sketch.line(lips.curve([(-12, 0), (-6, 6), (0, 1), (6, 6), (12, 0)]), pen)
  }
}
