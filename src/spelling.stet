// Reads a typed growl as a list of letters, and says which feature each letter stands for.
import unicode

pub table Feature | description: Str {
  hump            | "an arched hump"
  bubbles         | "bubbles"
  cowlick         | "a cowlick"
  fin             | "a dorsal fin"
  freckles        | "freckles"
  feather         | "a feather"
  gullet          | "a gullet pouch"
  hair            | "a tuft of hair"
  antenna         | "an antenna"
  bell            | "a jingle bell"
  plate           | "a kite-shaped plate"
  leaf            | "a leaf"
  wool            | "mounds of wool"
  horn            | "a nub of horn"
  belly           | "a round stretch of belly"
  pompom          | "a pom-pom"
  quills          | "quills"
  ruffle          | "a ruffle"
  stripes         | "stripes"
  toadstool       | "a toadstool"
  sag             | "a sagging underside"
  chevrons        | "chevrons"
  wing            | "a wing"
  plaster         | "a cross of sticking plaster"
  antler          | "an antler"
  spikes          | "zigzag spikes"
  curl            | "a swirl, and a curl in the tail"
  flag            | "a flag"
  waist           | "a pinched waist"
  button          | "a button"
  patch           | "a sewn-on patch"
}

table feature_of(lowercase: Char) -> Feature {
  'a'        => :hump
  'b'        => :bubbles
  'c'        => :cowlick
  'd'        => :fin
  'e'        => :freckles
  'f'        => :feather
  'g'        => :gullet
  'h'        => :hair
  'i'        => :antenna
  'j'        => :bell
  'k'        => :plate
  'l'        => :leaf
  'm'        => :wool
  'n'        => :horn
  'o'        => :belly
  'p'        => :pompom
  'q'        => :quills
  'r'        => :ruffle
  's'        => :stripes
  't'        => :toadstool
  'u'        => :sag
  'v'        => :chevrons
  'w'        => :wing
  'x'        => :plaster
  'y'        => :antler
  'z'        => :spikes
  '?'        => :curl
  '!'        => :flag
  ' ' or '-' => :waist
  '.' or ',' => :button
  else       => :patch
}

// One character as a person sees it. `symbol` is that character without its accents.
pub data Letter { symbol: Char, is_capital: Bool }

pub fn Letter.feature(self) -> Feature {
  claim (result == :ruffle) == (@symbol is 'r' | 'R')
  claim (result == :belly) == (@symbol is 'o' | 'O')
  claim (result == :curl) == (@symbol == '?')

  feature_of(@symbol.lower_ascii())
}

pub fn read(typed: Str) -> List<Letter> {
  var letters = List<Letter>()
  for grapheme in unicode.graphemes(typed) {
    // The compatibility form puts the base letter first, and turns a full-width ? into a plain one.
    symbol = unicode.nfkd(grapheme).char_list()[0]
    letters.push(Letter { symbol, is_capital: unicode.is_upper(symbol) })
  }

  letters
}
