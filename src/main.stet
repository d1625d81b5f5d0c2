import cli
import io
import ./cues
import ./sheet
import ./spelling

// Turns the noise that your stomach made into a sprite sheet of the creature that made it.
data Options {
  spelling: Spelling,  // how it went, such as grrrp or mmwooOOOoop
  seed: u64 = 1,       // chooses the face, the ears and the coat
  out: cli.File?,      // save it here, and don't print it
  cues: Bool,          // list where each frame is and when it's up, in place of the sheet
  parts: Bool,         // list what each letter becomes, in place of the sheet
} where not (cues and parts), "choose only one of --cues and --parts"

type Spelling = Text where not it.is_empty(), "needs at least one letter"

Options is cli.Cli {
  spelling as "SPELLING", seed as "-s --seed", out as "-o --out"
}

// What the command makes. Each but the sheet is asked for by the option with its name.
type Product = sheet | cues | parts

fn Options.product(self) -> Product {
  if @cues { :cues } else if @parts { :parts } else { :sheet }
}

fn describe(letters: [spelling.Letter]) -> Text {
  var text = ""
  for letter in letters {
    shown = if letter.symbol.is_unsafe_to_print() { '\u{fffd}' } else { letter.symbol }
    swelling = if letter.is_capital { ", swollen" } else { "" }
    text.add("{shown}  {letter.feature().description}{swelling}\n")
  }

  text
}

fn main() -> u8 {
  options = cli.read<Options>("growl") catch e { return cli.report(e) }
  product = options.product()
  if options.out is none and product == :sheet and Terminal.is_terminal(:output) {
    return io.report(2, "growl: a terminal can't show the sheet, so add --out FILE.ppm")
  }

  letters = spelling.read(options.spelling)
  output = match product {
    :sheet => sheet.render(letters, options.seed)
    :cues => cues.render(letters.size).into_bytes()
    :parts => describe(letters).into_bytes()
  }

  io.save_or_print(options.out?.path(), add => add(output)) catch e {
    return io.report(1, "growl: {e}")
  }

  0
}
