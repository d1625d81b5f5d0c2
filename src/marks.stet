// A cartoonist's marks for what can't be seen: breath, strain and noise.
import ./geometry { Place }
import ./pens { Pen }
import ./pose { Pose }
import ./sketch { Sketch }

const air: Pen = Pen { color: pens.blue, width: 4.5 }

pub fn draw_gasp(edit sketch: Sketch, head: Place) {
  for angle in [-0.75, -0.4, -0.05] {
    sketch.line(head.moved(-5, 28).turned(angle).curve([(-74, 4), (-62, -2), (-48, 0)]), air)
  }
}

pub fn draw_sweat(edit sketch: Sketch, head: Place, drops: Int) {
  for angle in [0.0, -0.28, 0.28].first_items(drops) {
    drop = head.turned(angle).moved(0, -76 - 130 * angle.abs())
    outline = drop.curve([(0, 12), (-7, -3), (0, -11), (7, -3), (0, 12)])
    sketch.shape(outline, pens.blue, pens.detail.scaled(0.8))
  }
}

// Shivers above the middle of its back, or above its first hump.
pub fn draw_trembling(edit sketch: Sketch, posed: Pose) {
  middle = posed.spine.place(posed.distance_at(0.5 / F64(posed.build.humps)))
  reach = 28 + 50 * posed.build.scale * posed.swell
  for y in [-reach, -reach - 13] {
    shiver = middle.moved(0, y).curve([(-30, 3), (-18, -4), (-6, 2), (6, -5), (18, 2), (30, -2)])
    sketch.line(shiver, pens.detail.scaled(0.85))
  }
}
