import cli
import io
import ./spelling

// Turns the noise that your stomach made into the creature that made it.
data Options {
  spelling: Spelling,  // how it went, such as grrrp or mmwooOOOoop
}

type Spelling = Text where not it.is_empty(), "needs at least one letter"

Options is cli.Cli { spelling as "SPELLING" }

fn describe(letters: [spelling.Letter]) -> Text {
  var text = ""
  for letter in letters {
    shown = if letter.symbol.is_unsafe_to_print() { '\u{fffd}' } else { letter.symbol }
    swelling = if letter.is_capital { ", swollen" } else { "" }
    text.add("{shown}  {letter.feature().description}{swelling}\n")
  }

  text
}

fn main() -> u8 {
  options = cli.read<Options>("growl") catch e { return cli.report(e) }
  io.write_stdout(describe(spelling.read(options.spelling))) catch e {
    return io.report(1, "growl: {e}")
  }

  0
}
