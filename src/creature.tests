import ./spelling

fn grown(typed: Str, seed: u64 = 1) -> Creature { grow(spelling.read(typed), seed) }

expect grown("grrrp").parts.count(part => part.feature == :ruffle) == 3
expect grown("mmwooOOOoop").parts.count(part => part.is_swollen) == 3
expect grown("grrrp").tail_curls == 0
expect grown("gr?p?").tail_curls == 2

test "no two ruffles are quite alike" {
  expect Set.of(grown("rrrrr").parts.map(part => part.quirk)).size == 5
}

test "a few dozen seeds reach every coat and every kind of ear" {
  looks = List.filled_by(40, seed => grown("o", u64(seed)).looks)
  expect Coat.all.all(coat => looks.any(each_one => each_one.coat == coat))
  expect Ears.all.all(ears => looks.any(each_one => each_one.ears == ears))
}

test "a question mark from an Arabic, Spanish or emoji keyboard curls the tail" {
  expect grown(each("grrrp؟", "¿grrrp", "grrrp❓", "grrrp⁉️")).tail_curls == 1
}
