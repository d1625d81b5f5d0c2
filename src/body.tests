import ./canvas { Canvas }
import ./face { Expression }
import ./helpers { differences, inked }
import ./pose { Build, Stance }
import ./spelling

fn standing(letter_count: Size) -> Pose {
  build = Build(letter_count)
  build.stand(build.centered_x(), Stance {}, Expression {})
}

fn portrait(typed: Str) -> Canvas {
  letters = spelling.read(typed)
  var page = Sketch.new(600, 400, 1)
  draw(edit page, creature.grow(letters, 1), standing(letters.size))
  page.canvas
}

// How far the ink reaches below the middle of the second of three letters.
fn depth(typed: Str) -> F64 {
  middle = standing(3).stretch(1).origin
  lowest = inked(portrait(typed)).filter(spot => (spot.x - middle.x).abs() < 1).last()
  (lowest else panic("the body is there")).y - middle.y
}

test "an o is rounder than its neighbors, a capital swells, and a space pinches" {
  expect depth("e e") + 8 < depth("eee")
  expect depth("eee") + 8 < depth("eoe")
  expect depth("eee") + 8 < depth("eEe")
  expect depth("eoe") + 8 < depth("eOe")
}

test "a question mark anywhere curls the tail, and a second curls it tighter" {
  rump_x = standing(4).spine.place(standing(4).spine.length()).origin.x
  (a, b) = each(("eeee", "?eee"), ("?eee", "??ee"))
  expect differences(portrait(a), portrait(b)).count(spot => spot.x > rump_x) > 500
}
