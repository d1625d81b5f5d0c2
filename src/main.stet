import cli
import io
import ./product { Product }
import ./refusals
import ./spelling

// Turns the noise that your stomach made into a sprite sheet of the creature that made it.
data Options {
  spelling: Spelling,  // how it went, such as grrrp or mmwooOOOoop
  seed: u64 = 1,       // chooses the face, the ears, the coat and the voice
  out: cli.File?,      // save it here, and don't print it
  sound: Bool,         // make a WAV soundtrack, in place of the sheet
  cues: Bool,          // list where each frame is and when it's up, in place of the sheet
  parts: Bool,         // list what each letter becomes, in place of the sheet
}
  where [sound, cues, parts].count(is_asked => is_asked) <= 1,
    "choose only one of --sound, --cues and --parts"

type Spelling = Text where not spelling.read(it).is_empty(), "needs at least one letter"

Options is cli.Cli {
  spelling as "SPELLING", seed as "-s --seed", out as "-o --out"
}

fn Options.product(self) -> Product {
  if @sound { :sound } else if @cues { :cues } else if @parts { :parts } else { :sheet }
}

fn main() -> u8 {
  options = cli.read<Options>("growl") catch e { return cli.report(e) }
  product = options.product()
  letters = spelling.read(options.spelling)
  if refusals.reason(product, letters.size, options.out?.text()) is some(reason) {
    return io.report(2, "growl: {reason}")
  }

  output = product.render(letters, options.seed)
  io.save_or_print(options.out?.path(), add => add(output)) catch e {
    return io.report(1, "growl: {e}")
  }

  0
}
