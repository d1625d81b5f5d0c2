import ./canvas { Canvas }
import ./helpers { check_all_differ, painted }
import ./scenes
import ./storyboard

const usual: Looks = Looks {
  coat: :mint,
  ears: :round,
  eyes: :round,
  tail_tip: :tuft,
  has_tooth: false,
}

fn portrait(looks: Looks, expression: Expression) -> Canvas {
  var page = Sketch.new(240, 220, 1)
  draw(edit page, Place.at(120, 140), looks, expression)
  page.canvas
}

// Every expression that a sheet has.
fn expressions() -> List<Expression> {
  storyboard.frames(6).map(frame => scenes.pose_in(frame, 6).expression)
}

test "a creature keeps its own coat, whatever its expression" {
  coat = each(Coat.all)
  for expression in expressions() {
    picture = portrait(Looks { ..usual, coat }, expression)
    expect painted(picture, coat_color(coat)).size > 1500
  }

  expect Coat.all.count(other => coat_color(other) == coat_color(coat)) == 1
}

test "a creature keeps its own ears, whatever its expression" {
  for expression in expressions() {
    check_all_differ(
      creature.Ears.all.map(ears => portrait(Looks { ..usual, ears }, expression)),
      1000,
    )
  }
}

test "a creature keeps its own eyes, whenever they're open" {
  for expression in expressions().filter(one => one.lids is :open | :wide) {
    check_all_differ(
      creature.Eyes.all.map(eyes => portrait(Looks { ..usual, eyes }, expression)),
      200,
    )
  }
}

test "every expression has two eyes and a mouth" {
  for expression in expressions() {
    picture = portrait(usual, expression)
    for (x, y) in [(92, 136), (138, 136), (115, 168)] {
      var dark = 0
      for down in -9..=9 {
        for across in -9..=9 {
          if picture.color_at(x + across, y + down).green < 90 { dark += 1 }
        }
      }

      expect dark > 20
    }
  }
}
