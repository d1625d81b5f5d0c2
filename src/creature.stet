// Grows a creature from a spelling and a seed. Nothing here knows about poses or pixels.
import splitmix
import ./spelling { Feature, Letter }

pub type Coat = apricot | mint | lilac | sky | butter | rose | pistachio
pub type Ears = round | floppy | pointed | long | feelers
pub type Eyes = round | tall | odd
pub type TailTip = tuft | heart | bobble

// All that belongs to no letter. It comes from the seed alone, so that no letter can change it.
pub data Looks { coat: Coat, ears: Ears, eyes: Eyes, tail_tip: TailTip, has_tooth: Bool }

// One letter's stretch of body. `quirk` makes one ruffle lean a little differently from the next.
pub data Part { symbol: Char, feature: Feature, is_swollen: Bool, quirk: u64 }

pub data Creature { looks: Looks, parts: List<Part>, tail_curls: Size }

fn pick<T: Copy>(choices: [T], edit state: u64) -> T {
  choices[Int(splitmix.next(edit state) % u64(choices.size))]
}

fn looks_of(seed: u64) -> Looks {
  var state = seed
  coat = pick(Coat.all, edit state)
  ears = pick(Ears.all, edit state)
  eyes = pick(Eyes.all, edit state)
  tail_tip = pick(TailTip.all, edit state)
  Looks { coat, ears, eyes, tail_tip, has_tooth: pick([false, true], edit state) }
}

fn part_of(letter: Letter, position: Size, seed: u64) -> Part {
  place = splitmix.mix(splitmix.mix(seed) +% u64(position))
  quirk = splitmix.mix(place +% u64(Int(letter.symbol)))
  Part { symbol: letter.symbol, feature: letter.feature(), is_swollen: letter.is_capital, quirk }
}

pub fn grow(letters: [Letter], seed: u64) -> Creature uses nothing {
  claim result.parts.size == letters.size
  claim every at, letter in letters {
    (result.parts[at].feature == :ruffle) == (letter.symbol is 'r' | 'R')
      and (result.parts[at].feature == :belly) == (letter.symbol is 'o' | 'O')
      and result.parts[at].is_swollen == letter.is_capital
  }

  claim result.tail_curls == letters.count(letter => letter.symbol == '?')

  Creature {
    looks: looks_of(seed),
    parts: List.filled_by(letters.size, at => part_of(letters[at], at, seed)),
    tail_curls: letters.count(letter => letter.symbol == '?'),
  }
}

// However else two spellings differ, a letter that they share gives them the same part, and they
// have the same looks.
pub proof fn other_letters_change_nothing(a: [Letter], b: [Letter], seed: u64, at: Size) {
  claim grow(a, seed).looks == grow(b, seed).looks
  claim if at < a.size and at < b.size and a[at] == b[at] {
    grow(a, seed).parts[at] == grow(b, seed).parts[at]
  }
}
