fn features(typed: Str) -> List<Feature> { read(typed).map(letter => letter.feature()) }

expect features("grrrp?") == [:gullet, :ruffle, :ruffle, :ruffle, :pompom, :curl]
expect features("7й🍪\n") == [:patch, :patch, :patch, :patch]
expect read("oOÖЖ?").map(letter => letter.is_capital) == [false, true, true, true, false]

test "each letter of the alphabet has a feature of its own, in either case" {
  lowercase = features("abcdefghijklmnopqrstuvwxyz")
  expect Set.of(lowercase).size == 26
  expect not lowercase.has(:patch)
  expect features("ABCDEFGHIJKLMNOPQRSTUVWXYZ") == lowercase
}

test "accents and full-width forms count as their plain letters" {
  expect read("ö\u{6f}\u{308}ř？") == read("oor?")
}

test "any text has a letter for each character that a person sees" (typed: Text) {
  expect read(typed).size == unicode.grapheme_count(typed)
}
