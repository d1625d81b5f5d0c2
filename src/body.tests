import ./canvas { Canvas }
import ./face { Expression }
import ./helpers { Window, check_all_differ, differences, grown, inked, painted }
import ./pose { Build, Stance }
import ./scenes
import ./spelling
import ./storyboard

fn standing(letter_count: Size) -> Pose {
  build = Build(letter_count)
  build.stand(build.centered_x(), Stance {}, Expression {})
}

fn portrait(typed: Str) -> Canvas {
  growler = grown(typed)
  var page = Sketch.new(600, 400, 1)
  draw(edit page, growler, standing(growler.parts.size))
  page.canvas
}

// How far the ink reaches below the middle of the second of three letters.
fn depth(typed: Str) -> F64 {
  middle = standing(3).stretch(1).origin
  lowest = inked(portrait(typed)).filter(spot => (spot.x - middle.x).abs() < 1).last()
  (lowest else panic("the body is there")).y - middle.y
}

test "an o is rounder than its neighbors, a capital swells, and a space pinches" {
  expect depth("e e") + 8 < depth("eee")
  expect depth("eee") + 8 < depth("eoe")
  expect depth("eee") + 8 < depth("eEe")
  expect depth("eoe") + 8 < depth("eOe")
}

test "a question mark anywhere curls the tail, and a second curls it tighter" {
  rump_x = standing(4).spine.place(standing(4).spine.length()).origin.x
  (a, b) = each(("eeee", "?eee"), ("?eee", "??ee"))
  expect differences(portrait(a), portrait(b)).count(spot => spot.x > rump_x) > 500
}

test "a tail keeps its own tip, straight or curled" {
  growler = grown(each("eee", "ee?"))
  pictures = creature.TailTip.all.map(tail_tip => {
    var page = Sketch.new(600, 400, 1)
    draw(
      edit page,
      Creature { ..growler, looks: creature.Looks { ..growler.looks, tail_tip } },
      standing(3),
    )
    page.canvas
  })

  check_all_differ(pictures, 100)
}

test "every feature looks different from every other" {
  pictures = "abcdefghijklmnopqrstuvwxyz?! .7".char_list().map(symbol => portrait("e{symbol}e"))
  middle = standing(3).stretch(1).origin
  (x, y) = (geometry.whole(middle.x), geometry.whole(middle.y))
  check_all_differ(pictures, 400, Window {
    left: x - 29,
    top: y - 90,
    right: x + 29,
    bottom: y + 70,
  })
}

test "each r is a ruffle that stands up from the back" {
  count = each(1..=6)
  picture = portrait("e" + "r".repeat(count))
  for at in 0..=count {
    above = standing(count + 1).stretch(at).point(-6, -43)

    // The lilac coat may run over the edge as far as this, so look for red or pink.
    has_ruffle = inked(picture).any(spot => {
      color = picture.color_at(geometry.whole(spot.x), geometry.whole(spot.y))
      (spot - above).length() < 4 and Int(color.red) > Int(color.blue) + 40
    })

    expect has_ruffle == (at > 0)
  }
}

test "where letters share a stretch, a change to one of them still stays in that stretch" {
  before = portrait("grrrp".repeat(30))
  after = portrait("grrrp".repeat(15) + "wrrrp" + "grrrp".repeat(14))
  changed = differences(before, after)
  expect changed.size > 0
  expect changed.all(spot => (spot - standing(150).stretch(30).origin).length() < 60)
}

// How much taller than a plain stretch this one is drawn.
fn Stretch.swelling(self, posed: Pose) -> F64 {
  @place.down.length() / (posed.build.scale * posed.swell)
}

test "at each length up to 60 and in every frame, each letter lies in its place, and capitals swell" {
  count = each(1..=60)
  letters = spelling.read("rOoRe".repeat(12)[..count])
  growler = creature.grow(letters, 1)
  for frame in storyboard.frames(count) {
    posed = scenes.pose_in(frame, count)
    for at, stretch in lay_out(growler, posed) {
      is_loud = frame is :sounding(run) and run.first <= at < run.end
      expected = match (letters[at].is_capital, is_loud) {
        (false, false) => 1.0
        (false, true) => 1.35
        (true, false) => 1.42
        (true, true) => 1.917
      }

      expect (stretch.swelling(posed) - expected).abs() < 1e-6
      expect stretch.place.origin == posed.stretch(at).origin
    }
  }
}

test "at any length the bulge moves on in each frame of the growl, and passes each stretch once" {
  count = each(each(1..=130), 522, 523, 1740, 1741, 20_000)
  growler = grown("e".repeat(count))
  var passed = List<Int>()
  for frame in storyboard.frames(count) {
    posed = scenes.pose_in(frame, count)
    before = passed.size
    for at, stretch in lay_out(growler, posed) {
      expect stretch.is_bulging == (stretch.swelling(posed) > 1.3)
      if stretch.is_bulging { passed.push(at) }
    }

    expect (passed.size > before) == (frame is :sounding(_))
  }

  expect passed == List.filled_by(min(count, 60), at => at)
}

// A growl of e's, but for one letter.
fn lone(symbol: Str, at: Size, count: Size) -> Text {
  "e".repeat(at) + symbol + "e".repeat(count - at - 1)
}

fn headless(typed: Str, posed: Pose) -> Canvas {
  var page = Sketch.new(600, 400, 1)
  draw_from_neck(edit page, grown(typed), posed)
  page.canvas
}

// Checks that an r, an o and a capital each add their own kind of ink to one stretch of body.
fn check_letters_show(at: Size, count: Size, stretch: Int, posed: Pose) {
  plain = headless("e".repeat(count), posed)
  middle = posed.stretch(stretch).origin
  reach = 100 * posed.build.scale
  area = posed.build.scale * posed.build.scale
  ruffled = headless(lone("r", at, count), posed)
  frill = painted(ruffled, pens.red) + painted(ruffled, pens.pink)
  old_frill = painted(plain, pens.pink)
  expect F64(count_near(frill, middle, reach) - count_near(old_frill, middle, reach)) > 300 * area

  tummy = painted(headless(lone("o", at, count), posed), pens.cream)
  expect F64(count_near(tummy, middle, reach)) > 100 * area

  swollen = inked(headless(lone("E", at, count), posed))
  expect F64(count_near(swollen, middle, reach) - count_near(inked(plain), middle, reach))
    > 100 * area
}

fn count_near(spots: [Point], middle: Point, reach: F64) -> Int {
  spots.count(spot => (spot - middle).length() < reach)
}

test "past 60 letters, a lone r, o or capital still shows on the stretch that it shares" {
  (at, count, stretch) = each(
    (59, 61, 59),
    (60, 61, 59),
    (40, 120, 20),
    (41, 120, 20),
    (0, 600, 0),
    (305, 600, 30),
    (2499, 5000, 29),
  )

  check_letters_show(at, count, stretch, standing(count))
}

test "where every stretch has both an r and an o, there are ruffles and bellies to see" {
  typed = each("ro".repeat(60), "or".repeat(60), "abcdefghijklmnopqrstuvwxyz".repeat(60))
  picture = headless(typed, standing(typed.size))
  expect painted(picture, pens.red).size > 50
  expect painted(picture, pens.cream).size > 200
}

test "an r, an o and a capital show in every pose" {
  set_time_limit(120s)
  (at, count) = each((1, 4), (9, 17))
  for frame in storyboard.frames(count) {
    check_letters_show(at, count, at, scenes.pose_in(frame, count))
  }
}

test "a question mark curls the tail in every pose" {
  set_time_limit(120s)
  count = each(3, 40)
  curly = grown(lone("?", 0, count))
  for frame in storyboard.frames(count) {
    posed = scenes.pose_in(frame, count)
    var curled = Sketch.new(600, 400, 1), straight = Sketch.new(600, 400, 1)
    draw(edit curled, curly, posed)
    draw(edit straight, Creature { ..curly, tail_curls: 0 }, posed)
    rump = posed.spine.place(posed.spine.length()).origin
    expect count_near(differences(curled.canvas, straight.canvas), rump, 110) > 1000
  }
}

test "the body has the head's coat in every pose" {
  set_time_limit(120s)
  seed = u64(each(2, 3, 5))
  growler = grown("eee", seed)
  for frame in storyboard.frames(3) {
    posed = scenes.pose_in(frame, 3)
    var page = Sketch.new(600, 400, seed)
    draw(edit page, growler, posed)
    coat = painted(page.canvas, face.coat_color(growler.looks.coat))
    expect count_near(coat, posed.head.origin, 50) > 500
    for at in 0..3 { expect count_near(coat, posed.stretch(at).origin, 25) > 300 }
  }
}

test "past 60 letters, a w keeps its wing when the letter beside it changes" {
  neighbor = each("p", "e", "s", "v", "x", "c")
  typed = "e".repeat(10) + "w" + neighbor + "e".repeat(108)
  expect (neighbor, painted(headless(typed, standing(120)), pens.blue).size > 100)
    == (neighbor, true)
}

test "a u, a g or a j shows between two capital O's" {
  symbol = each("u", "g", "j")
  expect differences(portrait("mmwooO{symbol}Ooop"), portrait("mmwooO-Ooop")).size > 400
}

// The letters whose part stands out from the back, or hangs from the underside.
const standing_out = "abcdfghijklmnpqrtuwyz!"

test "up to 12 letters, what stands out from the body shows wherever it is among bellies" {
  set_time_limit(120s)
  (count, belly) = each((3, "O"), (8, "o"), (8, "O"), (12, "O"))
  posed = standing(count)
  area = posed.build.scale * posed.build.scale
  for at in 0..count {
    (before, after) = (belly.repeat(at), belly.repeat(count - at - 1))
    plain = portrait(before + "e" + after)
    place = posed.stretch(at)
    for symbol in standing_out.chars {
      showing = differences(portrait("{before}{symbol}{after}"), plain)
        .count(spot => (spot - place.origin).dot(place.down).abs() > 36 * posed.build.scale)
      expect (symbol, at, F64(showing) > 300 * area) == (symbol, at, true)
    }
  }
}

test "a capital L has a larger leaf than a small l" {
  expect painted(portrait("eLe"), pens.green).size
    > painted(portrait("ele"), pens.green).size * 13 / 10
}

// The ink of one letter's part, when it's drawn by itself.
fn ink_of_part(symbol: Str, at: Size, posed: Pose) -> List<Point> {
  growler = grown(lone(symbol, at, posed.build.stretches))
  stretch = lay_out(growler, posed)[at]
  var page = Sketch.new(600, 400, 1)
  root = stretch.fitted_root(stretch.parts[0], posed, page)
  trimmings.draw_behind(edit page, stretch.parts[0], root, pens.detail)
  draw_over(edit page, stretch, posed, pens.detail)
  for bulge in trimmings.bulges(stretch.parts[0], root) { page.shape(bulge, pens.pink) }

  if stretch.has(:belly) {
    draw_belly(edit page, stretch.place, pens.pink, pens.outline)
  }

  inked(page.canvas)
}

// The area of a box around the part of a standing creature's middle letter.
fn area_of_part(symbol: Str, count: Size) -> Int {
  box = geometry.bounds([ink_of_part(symbol, count / 2, standing(count))])
  geometry.whole((box.high.x - box.low.x) * (box.high.y - box.low.y))
}

test "every capital's part is larger than its small letter's" {
  (small, count) = (each("abcdefghijklmnopqrstuvwxyz".char_list()), each(1, 7, 16))
  (plain, swollen) = (area_of_part("{small}", count), area_of_part("{small}".upper_ascii(), count))
  expect swollen > plain * 12 / 10
}

// The 18th of 19 letters is also cramped by the side of the frame.
test "under the handwriting, a part still stands out, and a capital's is still the larger" {
  set_time_limit(120s)
  (at, count) = each((0, 1), (3, 7), (5, 12), (17, 19))
  frame = each(storyboard.Frame.sounding(runs.Run { first: at, end: at + 1 }), :mortified(5))
  posed = scenes.pose_in(frame, count)
  symbols = standing_out.trim_suffix("!")
  check_stand_out(symbols, "e", at, posed)
  check_stand_out(symbols.upper_ascii(), "E", at, posed)
  for small in symbols.char_list().map(symbol => "{symbol}") {
    is_larger =
      ink_of_part(small.upper_ascii(), at, posed).size > ink_of_part(small, at, posed).size
    expect (small, is_larger) == (copy small, true)
  }
}

// Checks that each of these letters, in place of a plain one, changes the picture beyond the trunk.
fn check_stand_out(symbols: Str, plain: Str, at: Size, posed: Pose) {
  (count, scale) = (posed.build.stretches, posed.build.scale)
  without = headless(lone(plain, at, count), posed)
  place = lay_out(grown(lone(plain, at, count)), posed)[at].place
  for symbol in symbols.chars {
    showing = differences(headless(lone("{symbol}", at, count), posed), without)
      .count(spot => (spot - place.origin).dot(place.down).abs() > 36 * place.down.length_squared())
    expect (symbol, F64(showing) > 300 * scale * scale) == (symbol, true)
  }
}

test "however crowded they are, each belly has an outline of its own, with coat before the next" {
  (symbol, count) = (each("o", "O"), each(21, 40, 60))
  posed = scenes.pose_in(:comforted(each(2, 5)), count)
  growler = grown(symbol.repeat(count), 2)
  var page = Sketch.new(600, 400, 1)
  draw_from_neck(edit page, growler, posed)

  // This goes through the rim of each belly in turn, and counts where yellow gives way to plum.
  rims = lay_out(growler, posed).map(stretch => stretch.place.point(40, 0))
  var outlines = 0, is_on_coat = false
  for spot in geometry.subdivide(rims, 0.25) {
    red = page.canvas.color_at(geometry.whole(spot.x + 0.5), geometry.whole(spot.y + 0.5)).red
    if red > 220 { is_on_coat = true }
    if red < 180 and replace(edit is_on_coat, false) { outlines += 1 }
  }

  expect count - 2 <= outlines <= count + 1
}

test "up to 20 letters, bellies keep their thick outlines where the body bunches up" {
  picture = headless("o".repeat(20), scenes.pose_in(:comforted(2), 20))

  // This sum is from before any belly had a finer outline.
  expect picture.pixels.sum(shade => Int(shade)) == 171_087_602
}
