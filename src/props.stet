// The things in the exam hall.
import math { tau }
import ./canvas { rgb }
import ./geometry { Place }
import ./lettering
import ./pens { Pen }
import ./pose { floor_y }
import ./sketch { Sketch }

const page: Place = Place.at(0, 0)

pub fn draw_floor(edit sketch: Sketch) {
  pen = Pen { color: pens.tan, width: 9 }
  sketch.line(page.path([(24, floor_y + 6), (576, floor_y + 5)]), pen)
  for (from, to) in [(70.0, 190.0), (300, 350), (420, 530)] {
    sketch.line(page.path([(from, floor_y + 22), (to, floor_y + 21)]), pen.scaled(0.7))
  }
}

// A sweater that was dropped on the floor. It covers x from about 260 to 505, and the left corner
// of its hem is raised by `lift`.
fn sweater_hem(lift: F64) -> List<(F64, F64)> {
  [
    (272 - 0.12 * lift, floor_y - lift),
    (330, floor_y - 0.92 * lift),
    (385, floor_y - 0.4 * lift),
    (440, floor_y),
    (505, floor_y + 2),
  ]
}

// The dark under the raised hem.
pub fn draw_sweater_shadow(edit sketch: Sketch, lift: F64) {
  gap = page.curve(sweater_hem(lift)) + page.path([(280, floor_y)])
  sketch.color_in([gap], rgb(0x9890b8), 12)
}

pub fn draw_sweater(edit sketch: Sketch, lift: F64) {
  hem = page.curve(sweater_hem(lift))
  body = hem
    + page.curve([(505, floor_y), (506, 230), (496, 110), (470, 66), (436, 50)])
    + page.curve([(364, 50), (322, 64), (292, 110), (278 - 0.1 * lift, floor_y - lift - 20)])

  sketch.shape(body, pens.school_blue)

  // The hem is ribbed, with a stripe in the school's other color.
  sketch.line(hem.map(spot => spot + geometry.point(0, -24)), pens.detail)
  for at in 1..hem.size - 1 by 2 {
    sketch.line([hem[at], hem[at] + geometry.point(0, -22)], pens.detail.scaled(0.8))
  }

  draw_sleeve(edit sketch, Place.at(318, 66).turned(0.35 + lift / 400), 124)
  draw_sleeve(edit sketch, Place.at(484, 72).stretched(-1, 1).turned(0.42), 130)
  draw_collar(edit sketch, Place.at(400, 48))

  crest = Place.at(440, 166)
  sketch.shape(
    crest.curve([(-17, -18), (-16, 6), (0, 21), (16, 6), (17, -18)]),
    pens.yellow,
    pens.detail,
  )
  sketch.line(crest.path([(-9, 3), (0, -8), (9, 3)]), Pen { color: pens.red, width: 6 })
}

// It hangs down from (0, 0).
fn draw_sleeve(edit sketch: Sketch, shoulder: Place, length: F64) {
  cuff = shoulder.moved(18, length)
  arm = shoulder.curve([(-2, -6), (-8, length / 2), (-2, length)])
    + shoulder.curve([(38, length), (46, length / 2), (46, 24)])

  sketch.clear([arm])
  sketch.color_in([arm], pens.school_blue, 12)
  sketch.line(arm, pens.outline)
  sketch.shape(
    cuff.path([(-18, 0), (18, 0), (16, 22), (-16, 22)]),
    pens.yellow,
    pens.detail.scaled(1.3),
  )
  for x in [-7.0, 6] {
    sketch.line(cuff.path([(x, 2), (x, 20)]), pens.detail.scaled(0.8))
  }
}

// A V-neck, with a shirt collar and a tie still in it.
fn draw_collar(edit sketch: Sketch, neck: Place) {
  sketch.shape(neck.path([(-48, 4), (48, 4), (0, 96)]), pens.yellow)
  sketch.shape(neck.path([(-34, 0), (34, 0), (0, 72)]), none, pens.detail)
  sketch.shape(neck.path([(0, 8), (11, 48), (0, 70), (-11, 48)]), pens.red, pens.detail)
  for side in [-1.0, 1] {
    sketch.shape(
      neck.stretched(side, 1).path([(0, 10), (30, -12), (40, 2), (20, 32)]),
      none,
      pens.detail,
    )
  }
}

pub const desk_spacing = 390.0

pub fn draw_far_desk_legs(edit sketch: Sketch, x: F64) {
  pen = Pen { color: rgb(0x9c8cb4), width: 4.5 }
  sketch.shape(Place.at(x, 0).path([(36, 96), (226, 96), (226, 108), (36, 108)]), pens.gray, pen)
  for leg in [36.0, 226] {
    draw_desk_leg(edit sketch, Place.at(x + leg, 0), floor_y - 6, 9, pen)
  }
}

// The top and the near leg. Somebody has stuck their gum underneath.
pub fn draw_desk(edit sketch: Sketch, x: F64) {
  desk = Place.at(x, 0)
  draw_desk_leg(edit sketch, desk.moved(296, 0), floor_y + 28, 11, pens.outline)
  sketch.shape(
    desk.blob([(112, 44), (116, 60), (128, 62), (134, 74), (142, 60), (150, 44)]),
    pens.pink,
    pens.detail,
  )
  sketch.shape(desk.path([(4, 16), (330, 16), (330, 50), (4, 50)]), pens.tan)
  sketch.line(desk.curve([(40, 32), (110, 36), (190, 30)]), Pen { color: pens.brown, width: 3.5 })
}

fn draw_desk_leg(edit sketch: Sketch, leg: Place, bottom: F64, half: F64, pen: Pen) {
  sketch.shape(leg.path([(-half, 44), (half, 44), (half, bottom), (-half, bottom)]), pens.gray, pen)
  rubber =
    leg.moved(0, bottom).path([(-half - 2, -20), (half + 2, -20), (half + 5, 2), (-half - 5, 2)])
  sketch.shape(rubber, pens.brown, pen)
}

pub fn draw_clock(edit sketch: Sketch, seconds: Int) {
  dial = Place.at(525, 62)
  sketch.shape(dial.circle(0, 0, 43), pens.teal)
  sketch.shape(dial.circle(0, 0, 33), none, pens.detail)
  for quarter in 0..4 {
    sketch.dot(dial.turned(tau * F64(quarter) / 4).point(0, -26), pens.detail)
  }

  sketch.line(dial.path([(-13, -10), (0, 0), (7, -21)]), pens.detail.scaled(1.2))
  hand = dial.turned(tau * F64(seconds) / 60).path([(0, 6), (0, -29)])
  sketch.line(hand, Pen { color: pens.red, width: 4 })
}

pub fn draw_silence_sign(edit sketch: Sketch) {
  sign = Place.at(125, 52).turned(-0.05)
  sketch.shape(sign.path([(-98, -28), (98, -28), (98, 28), (-98, 28)]), pens.cream, pens.detail)
  lettering.write(edit sketch, "SILENCE", sign.moved(0, 14).scaled(4), Pen {
    color: pens.red,
    width: 5,
  })

  sketch.dot(sign.point(0, -28), Pen { color: pens.blue, width: 12 })
}
