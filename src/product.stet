// The things that the command makes.
import ./cues
import ./sheet
import ./soundtrack
import ./spelling { Letter }

// Each but the sheet is asked for by the option with its name.
pub table Product | ending: Str {
  sheet           | ".ppm"
  sound           | ".wav"
  cues            | ".txt"
  parts           | ".txt"
}

pub fn Product.render(self, letters: [Letter], seed: u64) -> List<u8> {
  match self {
    :sheet => sheet.render(letters, seed)
    :sound => soundtrack.render(letters, seed)
    :cues => cues.render(letters.size).into_bytes()
    :parts => describe(letters).into_bytes()
  }
}

fn describe(letters: [Letter]) -> Text {
  var text = ""
  for letter in letters {
    shown = if letter.symbol.is_unsafe_to_print() { '\u{fffd}' } else { letter.symbol }
    swelling = if letter.is_capital { ", swollen" } else { "" }
    text.add("{shown}  {letter.feature().description}{swelling}\n")
  }

  text
}
