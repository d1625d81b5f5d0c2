import cli
import io
import ./cues
import ./sheet
import ./soundtrack
import ./spelling

// Turns the noise that your stomach made into a sprite sheet of the creature that made it.
data Options {
  spelling: Spelling,  // how it went, such as grrrp or mmwooOOOoop
  seed: u64 = 1,       // chooses the face, the ears, the coat and the voice
  out: cli.File?,      // save it here, and don't print it
  sound: Bool,         // make a WAV soundtrack, in place of the sheet
  cues: Bool,          // list where each frame is and when it's up, in place of the sheet
  parts: Bool,         // list what each letter becomes, in place of the sheet
}
  where [sound, cues, parts].count(is_asked => is_asked) <= 1,
    "choose only one of --sound, --cues and --parts"

type Spelling = Text where not spelling.read(it).is_empty(), "needs at least one letter"

Options is cli.Cli {
  spelling as "SPELLING", seed as "-s --seed", out as "-o --out"
}

// What the command makes. Each but the sheet is asked for by the option with its name.
table Product | ending: LogLine {
  sheet       | ".ppm"
  sound       | ".wav"
  cues        | ".txt"
  parts       | ".txt"
}

fn Options.product(self) -> Product {
  if @sound { :sound } else if @cues { :cues } else if @parts { :parts } else { :sheet }
}

// Why the command won't do as it's asked, if it won't.
fn refusal(product: Product, letter_count: Size, is_to_terminal: Bool) -> LogLine? {
  if product == :sheet and is_to_terminal {
    return "a terminal can't show the sheet, so add --out FILE.ppm"
  }

  if product == :sound and is_to_terminal {
    return "a terminal can't play the sound, so use --out FILE.wav"
  }

  if product == :sound and letter_count > soundtrack.max_letters {
    return "--sound takes up to {soundtrack.max_letters} letters, and this has {letter_count}"
  }

  none
}

// The endings of formats that the command never writes.
const foreign_endings = ".svg .png .jpg .jpeg .gif .webp .bmp .pdf .mp3 .ogg .flac .m4a .mp4"

// Why a file's name would promise something that isn't in it, if it would.
fn naming_refusal(product: Product, name: Str) -> LogLine? {
  lowercase = name.lower_ascii()
  if lowercase.ends_with(".wav") and product != :sound {
    if product == :sheet { return "--out names a .wav file, so add --sound" }
    return "--out names a .wav file, which needs --sound in place of --{product}"
  }

  if lowercase.ends_with(".ppm") and product != :sheet {
    return "--out names a .ppm file, so leave out --{product}, or choose another name"
  }

  if foreign_endings.words().any(ending => lowercase.ends_with(ending)) {
    return "--out names another kind of file, so end it in {product.ending} for the {product}"
  }

  none
}

// An open file can't be asked whether it's a terminal, so this goes by the usual names.
fn names_terminal(name: Str) -> Bool {
  match name {
    "/dev/stdout" | "/dev/fd/1" => Terminal.is_terminal(:output)
    "/dev/stderr" | "/dev/fd/2" => Terminal.is_terminal(:error)
    else => name.starts_with("/dev/tty") or name.starts_with("/dev/pts/")
  }
}

fn describe(letters: [spelling.Letter]) -> Text {
  var text = ""
  for letter in letters {
    shown = if letter.symbol.is_unsafe_to_print() { '\u{fffd}' } else { letter.symbol }
    swelling = if letter.is_capital { ", swollen" } else { "" }
    text.add("{shown}  {letter.feature().description}{swelling}\n")
  }

  text
}

fn main() -> u8 {
  options = cli.read<Options>("growl") catch e { return cli.report(e) }
  product = options.product()
  letters = spelling.read(options.spelling)
  is_to_terminal = if options.out is some(out) {
    names_terminal(out.text())
  } else {
    Terminal.is_terminal(:output)
  }

  misnamed = naming_refusal(product, options.out?.text() else "")
  if (misnamed else refusal(product, letters.size, is_to_terminal)) is some(reason) {
    return io.report(2, "growl: {reason}")
  }

  output = match product {
    :sheet => sheet.render(letters, options.seed)
    :sound => soundtrack.render(letters, options.seed)
    :cues => cues.render(letters.size).into_bytes()
    :parts => describe(letters).into_bytes()
  }

  io.save_or_print(options.out?.path(), add => add(output)) catch e {
    return io.report(1, "growl: {e}")
  }

  0
}
