fn features(typed: Str) -> List<Feature> { read(typed).map(letter => letter.feature()) }

expect features("grrrp?") == [:gullet, :ruffle, :ruffle, :ruffle, :pompom, :curl]
expect features("7й🍪—") == [:patch, :patch, :patch, :patch]
expect read("oOÖЖ?").map(letter => letter.is_capital) == [false, true, true, true, false]

test "each letter of the alphabet has a feature of its own, in either case" {
  lowercase = features("abcdefghijklmnopqrstuvwxyz")
  expect Set.of(lowercase).size == 26
  expect not lowercase.has(:patch)
  expect features("ABCDEFGHIJKLMNOPQRSTUVWXYZ") == lowercase
}

test "accents and full-width forms count as their plain letters" {
  expect read("ö\u{6f}\u{308}ř？") == read("oor?")
}

test "any text has a letter for each character that a person sees" (typed: Text) {
  visible = typed.char_list().filter(one => not is_format_or_control(one)).map(one => "{one}")
  expect read(visible.join("")).size == unicode.grapheme_count(visible.join(""))
  expect read(typed.replace("\u{200d}", "")) == read(visible.join(""))
}

// Every character there is.
fn characters() -> List<Char> {
  List.filled_by(0x110000, code => u32(code)).filter_map(code => Char.of(code))
}

fn is_format_or_control(typed: Char) -> Bool { unicode.category(typed).label is "Cf" | "Cc" }

test "every character is a letter, but for the format and control characters" {
  set_time_limit(120s)
  miscounted = characters()
    .filter(typed => read("{typed}").size != if is_format_or_control(typed) { 0 } else { 1 })
  expect (miscounted.size, miscounted.first()) == (0, none)
}

test "a format or control character changes nothing, even in the middle of a letter" {
  set_time_limit(120s)

  // These have a lone accent, an accent on a letter, a flag, a Korean syllable in pieces, an
  // Indian conjunct and two joined emoji.
  spellings = [
    "\u{301}Gro\u{308}p?",
    "🇫🇷 \u{1112}\u{1161}\u{11ab} क्ष",
    "👩🏽\u{200d}🍳o❤\u{fe0f}\u{200d}🔥",
  ]

  for unseen in characters().filter(is_format_or_control) {
    for typed in spellings {
      for at in unicode.char_indices(typed).map(((at, _)) => at) + [typed.size] {
        expect read("{typed[..at]}{unseen}{typed[at..]}") == read(typed)
      }
    }
  }
}

test "an emoji that's joined from several is one letter" {
  joined = each(
    "👩\u{200d}🍳",
    "👨\u{200d}👩\u{200d}👧\u{200d}👦",
    "🏳\u{fe0f}\u{200d}🌈",
    "🏴\u{e0067}\u{e0062}\u{e0073}\u{e0063}\u{e0074}\u{e007f}",
  )

  expect features("r{joined}{joined}o") == [:ruffle, :patch, :patch, :belly]
}

expect read("👩🍳").size == 2 and read("👩\u{200b}🍳").size == 2

// These are the punctuation marks and dingbats that Unicode names as a question mark, a question
// exclamation mark or an interrobang, in the order of their codes.
const named_question_marks = "?¿\u{37e}\u{55e}\u{61f}\u{1367}\u{1945}‽⁇⁈⁉❓❔\u{2cfa}\u{2cfb}⸘⸮"
  + "\u{2e54}\u{a60f}\u{a6f7}\u{fe16}\u{fe56}？\u{11143}\u{1e95f}\u{1f679}\u{1f67a}\u{1f67b}"

test "every question mark curls the tail, and no other character does" {
  set_time_limit(120s)
  expect characters().filter(typed => features("{typed}") == [:curl])
    == named_question_marks.char_list()
}

test "a lone accent or a sign such as ™ is a patch, and a Korean syllable is listed whole" {
  expect features("´¨™₨") == [:patch, :patch, :patch, :patch]
  expect read("꼬르륵").map(letter => letter.symbol) == ['꼬', '르', '륵']
}

test "a sign that repeats one character counts as that character, once" {
  expect read("…‼Ⅲ") == read(".!I")
}

// What a character spells, whatever its style, its accents and its repeats.
fn spelled_by(typed: Char) -> Set<Char> {
  Set.of(
    unicode.nfkd("{typed}")
      .char_list()
      .filter(piece => not unicode.category(piece).label.starts_with("M"))
  )
}

test "no character is read as something that it doesn't spell" {
  set_time_limit(120s)
  misread = characters().filter(typed => {
    if is_format_or_control(typed) { return false }
    symbol = read("{typed}")[0].symbol
    symbol != '?'
      and (spelled_by(symbol) != spelled_by(typed) or symbol.is_space() != typed.is_space())
  })

  expect (misread.size, misread.first()) == (0, none)
}
