// A cartoonist's marks for what can't be seen: breath, strain and noise.
import math { pi }
import ./geometry { Place, Point }
import ./lettering
import ./pens { Pen }
import ./pose { Pose }
import ./sketch { Sketch, ink_reach, max_wobble }

const air: Pen = Pen { color: pens.blue, width: 4.5 }

pub fn draw_gasp(edit sketch: Sketch, head: Place) {
  for angle in [-0.75, -0.4, -0.05] {
    sketch.line(head.moved(-5, 28).turned(angle).curve([(-74, 4), (-62, -2), (-48, 0)]), air)
  }
}

pub fn draw_sweat(edit sketch: Sketch, head: Place, drops: Int) {
  for angle in [0.0, -0.28, 0.28].first_items(drops) {
    drop = head.turned(angle).moved(0, -76 - 130 * angle.abs())
    outline = drop.curve([(0, 12), (-7, -3), (0, -11), (7, -3), (0, 12)])
    sketch.shape(outline, pens.blue, pens.detail.scaled(0.8))
  }
}

// Shivers above the middle of its back, or above its first hump.
pub fn draw_trembling(edit sketch: Sketch, posed: Pose) {
  middle = posed.spine.place(posed.distance_at(0.5 / F64(posed.build.humps)))
  reach = 28 + 50 * posed.build.scale * posed.swell
  for y in [-reach, -reach - 13] {
    shiver = middle.moved(0, y).curve([(-30, 3), (-18, -4), (-6, 2), (6, -5), (18, 2), (30, -2)])
    sketch.line(shiver, pens.detail.scaled(0.85))
  }
}

const ring_pen: Pen = Pen { color: pens.orange, width: 6 }
const ring_count = 3
const ring_gap = 14.0

// The first ring's radius grows with the body's scale.
const least_radius = 22.0
const radius_per_scale = 58.0

// Rings of sound above and below the stretch that's going off.
pub fn draw_ripples(edit sketch: Sketch, source: Place, scale: F64) {
  for ring in 0..ring_count {
    radius = least_radius + radius_per_scale * scale + ring_gap * F64(ring)
    sketch.line(source.arc(radius, radius, -pi / 2 - 0.45, -pi / 2 + 0.45), ring_pen)
    if ring < 2 {
      sketch.line(source.arc(radius - 8, radius - 8, pi / 2 - 0.4, pi / 2 + 0.4), ring_pen)
    }
  }
}

// How far above their source the rings' ink can get.
pub fn ripples_reach(scale: F64) -> F64 {
  spill = (ink_reach(ring_pen) + max_wobble).ceil()
  least_radius + ring_gap * F64(ring_count - 1) + spill + radius_per_scale * scale
}

pub fn heart(place: Place) -> List<Point> {
  place.curve([(0, 14), (-15, -3), (-9, -13), (0, -6)])
    + place.curve([(0, -6), (9, -13), (15, -3), (0, 14)])
}

pub fn draw_heart(edit sketch: Sketch, place: Place) {
  sketch.shape(heart(place.turned(-0.3).scaled(1.7)), pens.red, pens.detail.scaled(1.2))
}

pub fn draw_snores(edit sketch: Sketch, head: Place) {
  for (x, y, size) in [(-62.0, -112.0, 4.5), (-34, -144, 6), (6, -176, 8)] {
    snore = Place.at(head.origin.x + x, head.origin.y + y).turned(-0.2).scaled(size)
    lettering.write(edit sketch, "z", snore, air.scaled(1.2))
  }
}
