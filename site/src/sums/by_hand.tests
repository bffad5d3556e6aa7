// A plain model of a person's reasoning, for tests to judge the setter and the nudges by. It shares
// no code with the page's own deduction, and has to stay that way.
import ./clues { Clues }
import ./digits { Entry }

// The digits that each tile may still have.
pub type Pencil = List<List<Int>>

pub fn pencil_for(entries: [Entry]) -> Pencil {
  entries.map(entry => List.filled_by(9, at => at + 1).filter(it => entry == 0 or it == entry))
}

// The digits of each tile that some way of making the total uses. It goes forward through the
// tiles, listing the sets of digits that can have been used so far, and then back from those that
// make the total. Each set is a number, with a bit for each digit, as the struck ones are.
pub fn usable_by_hand(pencil: Pencil, total: Int, struck: [Int] = []) -> Pencil {
  var used: List<Set<Int>> = [Set.of([0])]
  for at, digits in pencil {
    var next = Set<Int>()
    for set in used[at] {
      for digit in digits {
        if (set & (1 << digit)) == 0 { next.add(set | (1 << digit)) }
      }
    }

    used.push(next)
  }

  var good = used[pencil.size].keys().filter(set => sum_of(set) == total and not struck.has(set))
  var usable = List.filled(pencil.size, List<Int>())
  for at, digits in reverse pencil {
    var before = Set<Int>()
    for digit in digits {
      rests = good.map(set => set ^ (1 << digit)).filter(rest => used[at].has(rest))
      if not rests.is_empty() { usable[at].push(digit) }
      for rest in rests { before.add(rest) }
    }

    good = before.keys()
  }

  usable
}

fn sum_of(set: Int) -> Int {
  [1, 2, 3, 4, 5, 6, 7, 8, 9].sum(digit => digit * ((set >> digit) & 1))
}

// How far someone gets who looks at every stretch at most this many times between one digit and the
// next, and rubs out their pencil marks whenever they write digits in.
pub fn solve_by_hand(clues: Clues, givens: [Entry], rounds: Int) -> List<Entry> {
  var entries: List<Entry> = givens, pencil = pencil_for(givens), looks = 0
  var seen = Map<(Pencil, Int), Pencil>()
  while looks < rounds {
    before = copy pencil
    for stretch in clues.stretches {
      look = (stretch.tiles.map(tile => before[tile]), stretch.total)
      if not seen.has(look) { seen[look] = usable_by_hand(look.0, look.1) }
      for at, tile in stretch.tiles { pencil[tile].retain(digit => seen[look][at].has(digit)) }
    }

    looks += 1
    found = pencil.map(digits => Entry(if digits.size == 1 { digits[0] } else { 0 }))
    if found != entries { (entries, pencil, looks) = (found, pencil_for(found), 0) }
  }

  entries
}

test "the model knows that 7 in three tiles is 1, 2 and 4, and which tile takes which" {
  expect usable_by_hand(pencil_for([0, 0, 0]), 7) == [[1, 2, 4], [1, 2, 4], [1, 2, 4]]
  expect usable_by_hand([[1, 2], [1, 2, 3], [1, 2, 4, 5]], 7) == [[1, 2], [1, 2], [4]]
  expect usable_by_hand([[2], [2, 3]], 4) == [[], []]
}
