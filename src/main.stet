import cli
import io
import ./sheet
import ./spelling

// Turns the noise that your stomach made into a sprite sheet of the creature that made it.
data Options {
  spelling: Spelling,  // how it went, such as grrrp or mmwooOOOoop
  seed: u64 = 1,       // chooses the face, the ears and the coat
  out: cli.File?,      // save the PPM sheet here, and don't print it
  parts: Bool,         // list what each letter becomes, in place of the sheet
}

type Spelling = Text where not it.is_empty(), "needs at least one letter"

Options is cli.Cli {
  spelling as "SPELLING", seed as "-s --seed", out as "-o --out"
}

fn describe(letters: [spelling.Letter]) -> Text {
  var text = ""
  for letter in letters {
    shown = if letter.symbol.is_unsafe_to_print() { '\u{fffd}' } else { letter.symbol }
    swelling = if letter.is_capital { ", swollen" } else { "" }
    text.add("{shown}  {letter.feature().description}{swelling}\n")
  }

  text
}

fn main() -> u8 {
  options = cli.read<Options>("growl") catch e { return cli.report(e) }
  if options.out is none and not options.parts and Terminal.is_terminal(:output) {
    return io.report(2, "growl: a terminal can't show the sheet, so add --out FILE.ppm")
  }

  letters = spelling.read(options.spelling)
  output = if options.parts {
    describe(letters).into_bytes()
  } else {
    sheet.render(letters, options.seed)
  }

  io.save_or_print(options.out?.path(), add => add(output)) catch e {
    return io.report(1, "growl: {e}")
  }

  0
}
