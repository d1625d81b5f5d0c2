// The things in the last row.
import math { pi }
import ./canvas { Color, rgb }
import ./geometry { Place }
import ./pens { Pen }
import ./sketch { Sketch }

const skin: Color = rgb(0xeeb48c)

// The neighbor's arm, reaching down from the left. The tip of its first finger is at (0, 0).
pub fn draw_hand(edit sketch: Sketch, tip: Place) {
  arm = tip.turned(1.08)
  pen = pens.outline.scaled(0.9)
  fingers = [
    arm.blob([(-80, -22), (-40, -15), (-4, -10), (4, 0), (-6, 9), (-42, 6), (-80, 4)]),
    arm.blob([(-84, -42), (-46, -36), (-12, -32), (-4, -22), (-14, -13), (-48, -15), (-84, -16)]),
    arm.blob([(-92, -56), (-60, -55), (-32, -52), (-25, -43), (-34, -35), (-62, -35), (-92, -34)]),
    arm.blob([
      (-104, -60),
      (-80, -70),
      (-58, -69),
      (-52, -61),
      (-60, -54),
      (-82, -52),
      (-104, -44),
    ]),
    arm.blob([(-112, -6), (-84, 8), (-56, 22), (-52, 33), (-64, 37), (-96, 28), (-124, 12)]),
  ]

  palm =
    arm.blob([(-160, -42), (-112, -58), (-76, -52), (-66, -20), (-80, 10), (-120, 16), (-160, 6)])
  sketch.merged(fingers + [palm], skin, pen)
  sketch.shape(arm.path([(-400, -70), (-166, -58), (-166, 22), (-400, 36)]), pens.school_blue)
  sketch.shape(arm.path([(-170, -52), (-142, -50), (-142, 14), (-170, 16)]), pens.yellow, pen)
  for y in [-34.0, -18, -2] {
    sketch.line(arm.path([(-168, y), (-144, y)]), pens.detail.scaled(0.8))
  }
}

// Half a biscuit, snapped along its top edge, with its middle at (0, 0).
pub fn draw_biscuit(edit sketch: Sketch, biscuit: Place, is_bitten: Bool) {
  rim = biscuit.moved(0, -18)
  snapped = rim.path([(-32, -6), (-22, 3), (-10, -7), (0, 2)])
  outline = if is_bitten {
    bite = rim.curve([(3, 14), (15, 15)]) + rim.curve([(15, 15), (20, 27), (34, 27)])
    rim.arc(46, 44, 0.7, pi) + snapped + bite
  } else {
    rim.arc(46, 44, 0, pi) + snapped + rim.path([(12, -6), (24, 3), (35, -5)])
  }

  sketch.shape(outline, pens.biscuit, pens.outline.scaled(0.85))
  for (x, y) in [(-28.0, 14.0), (-10, 14), (-18, 29), (2, 31), (10, 14), (28, 14), (20, 28)] {
    if is_bitten and x > 5 { continue }
    sketch.dot(rim.point(x, y), Pen { color: pens.brown, width: 6 })
  }
}

pub fn draw_crumbs(edit sketch: Sketch, floor: Place) {
  for (x, y) in [(-34.0, -2.0), (-14, -20), (-6, 0), (16, -6), (-48, -14), (30, 2)] {
    sketch.dot(floor.point(x, y), Pen { color: pens.brown, width: 6 })
  }
}
