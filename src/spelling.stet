// Reads a typed growl as a list of letters, and says which feature each letter stands for.
import unicode

pub table Feature | description: Str {
  hump            | "an arched hump"
  bubbles         | "bubbles"
  cowlick         | "a cowlick"
  fin             | "a dorsal fin"
  freckles        | "freckles"
  feather         | "a feather"
  gullet          | "a gullet pouch"
  hair            | "a tuft of hair"
  antenna         | "an antenna"
  bell            | "a jingle bell"
  plate           | "a kite-shaped plate"
  leaf            | "a leaf"
  wool            | "mounds of wool"
  horn            | "a nub of horn"
  belly           | "a round stretch of belly"
  pompom          | "a pom-pom"
  quills          | "quills"
  ruffle          | "a ruffle"
  stripes         | "stripes"
  toadstool       | "a toadstool"
  sag             | "a sagging underside"
  chevrons        | "chevrons"
  wing            | "a wing"
  plaster         | "a cross of sticking plaster"
  antler          | "an antler"
  spikes          | "zigzag spikes"
  curl            | "a swirl, and a curl in the tail"
  flag            | "a flag"
  waist           | "a pinched waist"
  button          | "a button"
  patch           | "a sewn-on patch"
}

table feature_of(lowercase: Char) -> Feature {
  'a'        => :hump
  'b'        => :bubbles
  'c'        => :cowlick
  'd'        => :fin
  'e'        => :freckles
  'f'        => :feather
  'g'        => :gullet
  'h'        => :hair
  'i'        => :antenna
  'j'        => :bell
  'k'        => :plate
  'l'        => :leaf
  'm'        => :wool
  'n'        => :horn
  'o'        => :belly
  'p'        => :pompom
  'q'        => :quills
  'r'        => :ruffle
  's'        => :stripes
  't'        => :toadstool
  'u'        => :sag
  'v'        => :chevrons
  'w'        => :wing
  'x'        => :plaster
  'y'        => :antler
  'z'        => :spikes
  '?'        => :curl
  '!'        => :flag
  ' ' or '-' => :waist
  '.' or ',' => :button
  else       => :patch
}

// One character as a person sees it. `symbol` is that character without its accents, or a plain ?
// for a question mark of any kind.
pub data Letter { symbol: Char, is_capital: Bool } where not is_unseen(symbol)

fn is_unseen(typed: Char) -> Bool { unicode.category(typed) is :format | :control }

pub fn Letter.feature(self) -> Feature {
  claim (result == :ruffle) == (@symbol is 'r' | 'R')
  claim (result == :belly) == (@symbol is 'o' | 'O')
  claim (result == :curl) == (@symbol == '?')

  feature_of(@symbol.lower_ascii())
}

pub fn read(typed: Str) -> List<Letter> {
  // What can't be seen is dropped first, so that it can't split a letter in two.
  drop_unseen(typed).letters()
}

const joiner = '\u{200d}'

// A spelling without the characters that can't be seen. Joiners are among those, but they make
// several emoji one letter, so `joints` has the byte offsets in `text` at which one was dropped.
data Visible { text: Text, joints: Set<Int> }

fn drop_unseen(typed: Str) -> Visible {
  var text = "", joints = Set<Int>()
  for character in typed.chars {
    if character == joiner and not text.is_empty() { joints.add(text.size) }
    if not is_unseen(character) { text.push_char(character) }
  }

  Visible { text, joints }
}

// A letter for each grapheme, except that an emoji that was joined to the one before it is part of
// that letter.
fn Visible.letters(self) -> List<Letter> {
  var letters = List<Letter>(), previous: Str = "", start = 0
  for grapheme in unicode.graphemes(@text) {
    is_joined = @joints.has(start) and unicode.grapheme_count("{previous}{joiner}{grapheme}") == 1
    if not is_joined { letters.push(letter_of(grapheme)) }
    previous = grapheme
    start += grapheme.size
  }

  letters
}

fn letter_of(grapheme: Str) -> Letter {
  symbol = symbol_of(grapheme)
  Letter { symbol, is_capital: unicode.is_upper(symbol) }
}

fn symbol_of(grapheme: Str) -> Char {
  if is_question_mark(grapheme.char_list()[0]) { return '?' }

  // The compatibility form takes the accents off, and turns a full-width r into a plain one. But it
  // also spells ™ out as two letters, and puts a lone accent on a space, so those stay as they are.
  whole = unicode.nfc(grapheme).char_list()[0]
  pieces = unicode.nfkd("{whole}").char_list()
  base = pieces[0]
  is_one_letter = pieces.all(piece => piece == base or is_mark(piece))
  if is_one_letter and base.is_space() == whole.is_space() { base } else { whole }
}

fn is_mark(piece: Char) -> Bool {
  unicode.category(piece) is :nonspacing_mark | :spacing_mark | :enclosing_mark
}

table is_question_mark(typed: Char) -> Bool {
  '?' or '¿' or '⸮' or '⁇' or '\u{2e54}'  => true  // plain, turned, doubled and medieval
  '？' or '\u{fe16}' or '\u{fe56}'        => true  // East Asian forms
  '❓' or '❔'                            => true
  '⁈' or '⁉' or '‽' or '⸘'                => true  // joined to an exclamation mark
  '\u{1f679}'..='\u{1f67b}'               => true  // the same, as ornaments
  '\u{37e}' or '\u{55e}' or '\u{61f}'     => true  // Greek, Armenian and Arabic
  '\u{1367}' or '\u{a60f}' or '\u{a6f7}'  => true  // Ethiopic, Vai and Bamum
  '\u{2cfa}' or '\u{2cfb}' or '\u{1e95f}' => true  // Old Nubian and Adlam
  '\u{1945}' or '\u{11143}'               => true  // Limbu and Chakma
  else                                    => false
}
