// The shapes of handwritten letters, for the growl, the sign and the snores.
import ./geometry { Place, Point }
import ./pens { Pen }
import ./sketch { Sketch }

// A glyph is strokes with spaces between them. A stroke is pairs of digits, x and then y, and it's
// a smooth curve if it starts with ~. Capitals start at y = 0, small letters at 3, and both stand
// on 7.
table strokes(symbol: Char) -> Str {
  'a'  => "~4423051746 4347"
  'b'  => "0007 ~0423452706"
  'c'  => "~4323052747"
  'd'  => "4047 ~4423052746"
  'e'  => "~05442304061747"
  'f'  => "~40211317 0333"
  'g'  => "~4423052746 ~43482908"
  'h'  => "0007 ~05234447"
  'i'  => "0307 01"
  'j'  => "~23281908 21"
  'k'  => "0007 330547"
  'l'  => "~000617"
  'm'  => "0307 ~04233437 ~34536467"
  'n'  => "0307 ~04234447"
  'o'  => "~2304062746442313"
  'p'  => "0309 ~0423452706"
  'q'  => "4349 ~4423052746"
  'r'  => "0307 ~052344"
  's'  => "~4323042546270707"
  't'  => "~11162737 0333"
  'u'  => "~03062746 4347"
  'v'  => "032743"
  'w'  => "0317345763"
  'x'  => "0347 4307"
  'y'  => "0327 4319"
  'z'  => "03430747"
  'A'  => "073067 1555"
  'B'  => "0007 ~00304113 ~13453707"
  'C'  => "~51301104163756"
  'D'  => "0007 ~0031543607"
  'E'  => "40000747 0333"
  'F'  => "400007 0333"
  'G'  => "~5130110416375654 3464"
  'H'  => "0007 5057 0353"
  'I'  => "1017 0020 0727"
  'J'  => "~40452706"
  'K'  => "0007 400457"
  'L'  => "000747"
  'M'  => "0700346067"
  'N'  => "07005750"
  'O'  => "~301104163756645120"
  'P'  => "0007 ~0030423404"
  'Q'  => "~301104163756645120 3568"
  'R'  => "0007 ~0030423404 2457"
  'S'  => "~4120012345462706"
  'T'  => "0060 3037"
  'U'  => "~000517375550"
  'V'  => "003760"
  'W'  => "0027436780"
  'X'  => "0057 5007"
  'Y'  => "0034 6027"
  'Z'  => "00500757"
  '0'  => "~20020527454220"
  '1'  => "022027"
  '2'  => "~01204207 0747"
  '3'  => "~01204123 ~23452706"
  '4'  => "300555 3037"
  '5'  => "400003 ~0333452706"
  '6'  => "~30120627452305"
  '7'  => "004017"
  '8'  => "~20012345270523412010"
  '9'  => "~4224022041444517"
  '?'  => "~0120412325 27"
  '!'  => "0005 07"
  '.'  => "07"
  ','  => "1709"
  '-'  => "0535"
  ' '  => ""
  else => "~0513254655"  // A squiggle stands for whatever this hand can't write.
}

// The glyph's width, and its lines at a place whose origin is the left end of its baseline.
pub fn glyph(symbol: Char, place: Place) -> (F64, List<List<Point>>) {
  var width = 0.0, lines = List<List<Point>>()
  for stroke in strokes(symbol).words() {
    digits = stroke.trim_prefix("~").bytes
    knots = digits.chunks(2).map(pair => (F64(pair[0] - '0'), F64(pair[1] - '0') - 7))
    for (x, _) in knots { width = max(width, x) }
    lines.push(if stroke.starts_with("~") { place.curve(knots) } else { place.path(knots) })
  }

  (width, lines)
}

const gap = 2.0

// Writes the text with the middle of its baseline at the place's origin. Capitals are 7 units tall.
pub fn write(edit sketch: Sketch, text: Str, place: Place, pen: Pen) {
  var x = (gap - text.char_list().sum(symbol => glyph(symbol, place).0 + gap)) / 2
  for symbol in text.chars {
    (width, lines) = glyph(symbol, place.moved(x, 0))
    for line in lines { sketch.line(line, pen) }
    x += width + gap
  }
}
