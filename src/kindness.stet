// The things in the last row.
import math { pi }
import ./canvas { Color, rgb }
import ./geometry { Place, Point, point }
import ./pens { Pen }
import ./sketch { Sketch }

const lining: Color = rgb(0xe6e4ee)
const skin: Color = rgb(0xeeb48c)

// The neighbor's arm, reaching down from the left. The tip of its first finger is at (0, 0).
pub fn draw_hand(edit sketch: Sketch, tip: Place) {
  arm = tip.turned(1.08)
  pen = pens.outline.scaled(0.9)
  fingers = [
    arm.blob([(-80, -22), (-40, -15), (-4, -10), (4, 0), (-6, 9), (-42, 6), (-80, 4)]),
    arm.blob([(-84, -42), (-46, -36), (-12, -32), (-4, -22), (-14, -13), (-48, -15), (-84, -16)]),
    arm.blob([(-92, -56), (-60, -55), (-32, -52), (-25, -43), (-34, -35), (-62, -35), (-92, -34)]),
    arm.blob([
      (-104, -60),
      (-80, -70),
      (-58, -69),
      (-52, -61),
      (-60, -54),
      (-82, -52),
      (-104, -44),
    ]),
    arm.blob([(-112, -6), (-84, 8), (-56, 22), (-52, 33), (-64, 37), (-96, 28), (-124, 12)]),
  ]

  palm =
    arm.blob([(-160, -42), (-112, -58), (-76, -52), (-66, -20), (-80, 10), (-120, 16), (-160, 6)])
  sketch.merged(fingers + [palm], skin, pen)
  sketch.shape(arm.path([(-400, -70), (-166, -58), (-166, 22), (-400, 36)]), pens.school_blue)
  sketch.shape(arm.path([(-170, -52), (-142, -50), (-142, 14), (-170, 16)]), pens.yellow, pen)
  for y in [-34.0, -18, -2] {
    sketch.line(arm.path([(-168, y), (-144, y)]), pens.detail.scaled(0.8))
  }
}

// Half a biscuit, snapped along its top edge, with its middle at (0, 0).
pub fn draw_biscuit(edit sketch: Sketch, biscuit: Place, is_bitten: Bool) {
  rim = biscuit.moved(0, -18)
  snapped = rim.path([(-32, -6), (-22, 3), (-10, -7), (0, 2)])
  outline = if is_bitten {
    bite = rim.curve([(3, 14), (15, 15)]) + rim.curve([(15, 15), (20, 27), (34, 27)])
    rim.arc(46, 44, 0.7, pi) + snapped + bite
  } else {
    rim.arc(46, 44, 0, pi) + snapped + rim.path([(12, -6), (24, 3), (35, -5)])
  }

  sketch.shape(outline, pens.biscuit, pens.outline.scaled(0.85))
  for (x, y) in [(-28.0, 14.0), (-10, 14), (-18, 29), (2, 31), (10, 14), (28, 14), (20, 28)] {
    if is_bitten and x > 5 { continue }
    sketch.dot(rim.point(x, y), Pen { color: pens.brown, width: 6 })
  }
}

pub fn draw_crumbs(edit sketch: Sketch, floor: Place) {
  for (x, y) in [(-34.0, -2.0), (-14, -20), (-6, 0), (16, -6), (-48, -14), (30, 2)] {
    sketch.dot(floor.point(x, y), Pen { color: pens.brown, width: 6 })
  }
}

// The middle of the open pencil case's mouth, and that mouth's two lips.
const case: Place = Place.at(300, 272)
const far_lip: List<(F64, F64)> = [(-256, 0), (-196, -92), (0, -132), (196, -92), (256, 0)]
const near_lip: List<(F64, F64)> = [(256, 0), (170, 30), (0, 42), (-170, 30), (-256, 0)]

pub fn draw_pencil_case_inside(edit sketch: Sketch) {
  sketch.shape(case.curve(far_lip) + case.curve(near_lip), lining)
  sketch.line(case.moved(0, 10).scaled(0.98).curve(far_lip), Pen { color: pens.teal, width: 14 })
  draw_zip(edit sketch, case.curve(far_lip))
  draw_pencil(edit sketch, case.moved(196, 40).turned(0.2), pens.yellow)
  draw_pencil(edit sketch, case.moved(204, 62).turned(0.42), pens.blue)
}

pub fn draw_pencil_case_front(edit sketch: Sketch) {
  lip = case.curve(near_lip)
  bottom =
    case.curve([(-256, 0), (-250, 62), (-208, 102), (0, 110), (208, 102), (250, 62), (256, 0)])
  sketch.shape(lip + bottom, pens.teal)
  draw_zip(edit sketch, lip)
  for at in -2..=2 {
    middle = case.moved(88 * F64(at), 78 - 2.5 * F64(at * at)).turned(F64(at))
    sketch.shape(star(middle), pens.yellow, pens.detail.scaled(0.85))
  }

  pull = case.moved(-258, 0).turned(0.35)
  sketch.shape(pull.path([(-5, 0), (5, 0), (10, 44), (-10, 44)]), pens.orange, pens.detail)
  sketch.dot(pull.point(0, 33), pens.outline.scaled(1.3))
}

fn draw_zip(edit sketch: Sketch, lip: [Point]) {
  for tooth in lip {
    sketch.line([tooth + point(0, -3), tooth + point(0, 10)], pens.detail.scaled(1.2))
  }
}

// It stands point upward on (0, 0).
fn draw_pencil(edit sketch: Sketch, end: Place, color: Color) {
  pen = pens.detail.scaled(1.15)
  sketch.shape(end.path([(-11, 0), (-11, -150), (11, -150), (11, 0)]), color, pen)
  sketch.shape(end.path([(-11, -150), (0, -182), (11, -150)]), pens.cream, pen)
  sketch.line(end.path([(0, -178), (0, -172)]), pens.outline.scaled(1.3))
}

fn star(middle: Place) -> List<Point> {
  List.filled_by(10, corner => {
    middle.turned(pi / 5 * F64(corner)).point(0, if corner % 2 == 0 { -18.0 } else { -8.5 })
  })
}
