import ./helpers { grown }

expect grown("grrrp").parts.count(part => part.feature == :ruffle) == 3
expect grown("mmwooOOOoop").parts.count(part => part.is_swollen) == 3
expect grown("grrrp").tail_curls == 0
expect grown("gr?p?").tail_curls == 2

test "no two ruffles are quite alike" {
  expect Set.of(grown("rrrrr").parts.map(part => part.quirk)).size == 5
}

test "a few dozen seeds reach every coat and every kind of ear" {
  looks = List.filled_by(40, seed => grown("o", u64(seed)).looks)
  expect Coat.all.all(coat => looks.any(each_one => each_one.coat == coat))
  expect Ears.all.all(ears => looks.any(each_one => each_one.ears == ears))
}

test "a question mark from an Arabic, Spanish or emoji keyboard curls the tail" {
  expect grown(each("grrrp؟", "¿grrrp", "grrrp❓", "grrrp⁉️")).tail_curls == 1
}

// People keep their spellings and seeds, so a later version has to grow the same creatures.
test "a spelling and a seed give the creature that they always have" {
  expect grown("rO", 1).looks
    == Looks { coat: :lilac, ears: :feelers, eyes: :round, tail_tip: :bobble, has_tooth: true }
  expect grown("rO", u64.max_value()).looks
    == Looks { coat: :apricot, ears: :feelers, eyes: :tall, tail_tip: :tuft, has_tooth: false }
  expect grown("rO", 6).parts.map(part => part.quirk) == [14848758021427507317, 8944594072278753336]
}
