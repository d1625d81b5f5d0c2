// What each letter grows on its stretch of body.
//
// A stretch is drawn around (0, 0), with x toward the tail. It runs from -29 to 29, its back is at
// y = -32, and its underside is at y = 32.
import math { pi }
import ./canvas { Color }
import ./creature { Part }
import ./geometry { Place, Point, fraction }
import ./pens { Pen }
import ./sketch { Sketch, jitter }

// Where a part grows from, on a stretch that lies at `place`. Its quirk makes it lean a little.
pub fn root_of(part: Part, place: Place) -> Place {
  lean = jitter(part.quirk, 1)
  match part.feature {
    :hump | :sag | :gullet | :bell | :belly | :waist => place
    :ruffle | :freckles | :wool | :stripes | :chevrons | :plaster | :curl | :button =>
      place.turned(0.1 * lean)
    :wing => place.turned(0.1 * lean).moved(-12, -6)
    :patch => place.turned(0.5 * lean)
    else => place.moved(0, -30).turned(0.14 * lean)  // The rest stand on the back.
  }
}

// The outlines that are one piece with the trunk.
pub fn bulges(part: Part, root: Place) -> List<List<Point>> {
  match part.feature {
    :hump => [root.oval(0, -26, 25, 40)]
    :sag => [root.oval(0, 22, 27, 34)]
    else => []
  }
}

// The space that a neighbor's belly has to leave around a part which is low enough to get lost
// behind it. It's all outside the trunk.
pub fn clearance(part: Part, root: Place) -> List<List<Point>> {
  match part.feature {
    :sag => [root.moved(0, 22).arc(30, 37, 0.3, pi - 0.3)]
    :gullet => [root.curve([(-24, 33), (-26, 47), (0, 64), (25, 47), (23, 33)])]
    :bell => [root.curve([(-10, 33), (-14, 47), (-20, 61), (0, 68), (20, 61), (14, 47), (10, 33)])]
    :horn => [root.curve([(-16, -3), (-12, -19), (3, -35), (13, -17), (16, -3)])]
    :spikes => [
      root.path([(-28, -3), (-20, -30), (-10, -9), (0, -38), (10, -9), (20, -30), (28, -3)]),
    ]
    else => []
  }
}

// The things that sprout from behind the trunk, which then hides their roots.
pub fn draw_behind(edit sketch: Sketch, part: Part, root: Place, pen: Pen) {
  match part.feature {
    :bubbles => for (x, y, radius) in [(12.0, -50.0, 7.0), (-8, -33, 10), (4, -8, 15)] {
      sketch.shape(root.circle(x, y, radius), pens.blue, pen)
    }
    :cowlick => sketch.line(
      root.curve([(8, 4), (-12, -14), (-10, -38), (10, -44), (18, -30), (6, -22), (2, -30)]),
      pen.scaled(1.35),
    )
    :fin => sketch.shape(
      root.curve([(-26, 8), (-8, -28), (24, -46)]) + root.curve([(17, -20), (24, 8)]),
      pens.teal,
      pen,
    )
    :feather => draw_feather(edit sketch, root.turned(0.25), pen)
    :gullet =>
      sketch.shape(root.blob([(-18, 20), (-23, 46), (0, 61), (22, 46), (18, 20)]), pens.orange, pen)
    :hair => for lean in [-1.0, -0.35, 0.35, 1.0] {
      strand = root.curve([(8 * lean, 4), (11 * lean, -20), (25 * lean, -42 + 10 * lean.abs())])
      sketch.line(strand, Pen { color: pens.brown, width: pen.width * 1.4 })
    }
    :antenna => {
      sketch.line(root.curve([(0, 4), (-3, -20), (1, -42)]), pen.scaled(1.2))
      sketch.shape(root.circle(2, -51, 10), pens.yellow, pen)
    }
    :bell => {
      bell = root.moved(0, 36)
      sketch.dot(bell.point(0, 27), pen.scaled(2.2))
      sketch.shape(
        bell.curve([(-17, 23), (-11, 12), (-7, -2), (7, -2), (11, 12), (17, 23)]),
        pens.yellow,
        pen,
      )
    }
    :plate => sketch.shape(root.path([(0, 14), (-22, -20), (0, -50), (22, -20)]), pens.orange, pen)
    :leaf => {
      leaf = root.moved(0, -14).turned(0.4)
      sketch.shape(
        leaf.curve([(0, 0), (-15, -20), (0, -46)]) + leaf.curve([(0, -46), (15, -20), (0, 0)]),
        pens.green,
        pen,
      )
      sketch.line(root.curve([(-2, 4), (0, -14), (10, -39)]), pen)
    }
    :horn =>
      sketch.shape(root.curve([(-15, 6), (-9, -18), (3, -32), (10, -16), (15, 6)]), pens.tan, pen)
    :pompom => sketch.shape(fluff(root.moved(0, -21), 23, 23, 9), pens.pink, pen)
    :quills => for lean in [-1.0, -0.5, 0, 0.5, 1] {
      quill = root.moved(11 * lean, 0).turned(0.2 + 0.36 * lean)
      sketch.line(quill.path([(0, 6), (0, -46)]), pen)
      sketch.line(quill.path([(0, -36), (0, -50)]), Pen { color: pens.red, width: pen.width * 1.7 })
    }
    :toadstool => draw_toadstool(edit sketch, root, pen)
    :antler => {
      bone = Pen { color: pens.brown, width: pen.width * 1.9 }
      sketch.line(root.curve([(0, 4), (-2, -24), (-16, -40), (-18, -56)]), bone)
      sketch.line(root.curve([(-2, -22), (14, -36), (18, -54)]), bone)
    }
    :spikes => sketch.shape(
      root.path([(-28, 8), (-20, -24), (-10, -3), (0, -32), (10, -3), (20, -24), (28, 8)]),
      pens.green,
      pen,
    )
    :flag => {
      sketch.shape(root.path([(-6, -62), (28, -48), (-5, -34)]), pens.red, pen)
      sketch.line(root.path([(-4, 4), (-6, -64)]), pen.scaled(1.2))
    }
    else => {}
  }
}

fn draw_feather(edit sketch: Sketch, root: Place, pen: Pen) {
  sketch.shape(root.blob([(0, -6), (-13, -30), (-4, -60), (8, -66), (14, -34)]), pens.violet, pen)
  sketch.line(root.curve([(0, 6), (0, -26), (4, -52)]), pen.scaled(0.8))
  for y in [-24.0, -38] {
    sketch.line(root.path([(2, y), (14, y - 9)]), pen.scaled(0.6))
  }
}

fn draw_toadstool(edit sketch: Sketch, root: Place, pen: Pen) {
  sketch.shape(root.path([(-8, 6), (-6, -24), (6, -24), (8, 6)]), pens.cream, pen)
  sketch.shape(root.moved(0, -20).arc(25, 27, pi, 2 * pi), pens.red, pen)
  sketch.clear([root.circle(-10, -30, 4.5), root.circle(7, -35, 5)])
}

// An oval with a scalloped edge.
fn fluff(place: Place, radius_x: F64, radius_y: F64, lobes: Int) -> List<Point> {
  List.filled_by(lobes * 8, step => {
    angle = 2 * pi * fraction(step, lobes * 8)
    reach = 0.8 + 0.26 * (pi * fraction(step, 8)).sin().abs()
    place.point(radius_x * reach * angle.cos(), radius_y * reach * angle.sin())
  })
}

// The things that lie on the trunk, or wrap around it.
pub fn draw_over(edit sketch: Sketch, part: Part, root: Place, pen: Pen) {
  match part.feature {
    :ruffle =>
      draw_ruffle(edit sketch, root, if part.quirk % 2 == 0 { pens.red } else { pens.pink }, pen)
    :gullet => for x in [-8.0, 6] {
      sketch.line(root.curve([(x, 37), (x - 1, 44), (x + 2, 51)]), pen.scaled(0.7))
    }
    :freckles => for (x, y) in [(-13.0, -14.0), (6, -18), (-3, -2), (15, -3), (-12, 12), (8, 15)] {
      sketch.dot(root.point(x, y), Pen { color: pens.brown, width: pen.width * 1.7 })
    }
    :wool => sketch.shape(fluff(root.moved(0, -30), 30, 24, 7), none, pen)
    :stripes => for x in [-15.0, 0, 15] {
      stripe = root.curve([(x - 2, -31), (x + 3, 0), (x - 2, 31)])
      sketch.line(stripe, Pen { color: pens.violet, width: pen.width * 2 })
    }
    :chevrons => for y in [-20.0, -2] {
      chevron = root.path([(-17, y), (0, y + 20), (17, y)])
      sketch.line(chevron, Pen { color: pens.red, width: pen.width * 1.7 })
    }
    :wing => draw_wing(edit sketch, root, pen)
    :plaster => for angle in [-0.8, 0.8] {
      strip = root.turned(angle).path([(-26, -7), (26, -7), (26, 7), (-26, 7)])
      sketch.shape(strip, pens.tan, pen.scaled(0.8))
    }
    :curl => sketch.line(
      root.curve([(-15, -8), (-4, -19), (12, -13), (11, 1), (0, 6), (-4, -3), (3, -6)]),
      pen,
    )
    :button => {
      sketch.shape(root.circle(0, 0, 16), pens.yellow, pen)
      for x in [-5.0, 5] { sketch.dot(root.point(x, 0), pen) }
    }
    :patch => draw_patch(edit sketch, root, part.quirk, pen)
    else => {}
  }
}

// A frilled collar, all the way around.
fn draw_ruffle(edit sketch: Sketch, place: Place, color: Color, pen: Pen) {
  var edge = List<Point>()
  for step in 0..=48 {
    y = -50 + 100 * fraction(step, 48)
    frill = 12 * (pi * fraction(step, 48) * 5).sin().abs()
    edge.push(place.point(12 + frill - y * y / 190, y * 1.08))
  }

  seam = place.curve([(-18, 48), (-13, 26), (-10, 0), (-13, -26), (-18, -48)])
  sketch.shape(edge + seam, color, pen)
  for y in [-30.0, -10, 10, 30] {
    sketch.line(
      place.path([(12 - y * y / 170, y * 1.08), (-2 - y * y / 200, y * 0.9)]),
      pen.scaled(0.7),
    )
  }
}

fn draw_wing(edit sketch: Sketch, root: Place, pen: Pen) {
  var outline = root.curve([(0, 4), (-10, -26), (4, -60), (30, -76), (32, -54)])
  outline += root.curve([(26, -50), (42, -44), (28, -28)])
  outline += root.curve([(26, -27), (34, -15), (16, -2), (0, 4)])
  sketch.shape(outline, pens.blue, pen)
}

const patch_colors: List<Color> = [
  pens.red,
  pens.orange,
  pens.green,
  pens.teal,
  pens.blue,
  pens.violet,
]

fn draw_patch(edit sketch: Sketch, cloth: Place, quirk: u64, pen: Pen) {
  color = patch_colors[Int(quirk % u64(patch_colors.size))]
  sketch.shape(cloth.path([(-16, -16), (16, -16), (16, 16), (-16, 16)]), color, pen.scaled(0.85))
  for edge in 0..4 {
    sketch.line(cloth.turned(pi / 2 * F64(edge)).path([(0, -22), (0, -10)]), pen.scaled(0.7))
  }
}
