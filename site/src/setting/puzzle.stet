// A finished puzzle. Its claims are the promises that the page makes about every one.
import ../sums/clues { Clues, Stretch, solves }
import ../sums/deduction { settled_digits }
import ../sums/digits { Entry, blank, digit_supply }
import ../tiling/patch { Patch }
import ../tiling/ribbon { Ribbon }

pub type Puzzle {
  pub readonly patch: Patch,
  pub readonly clues: Clues,
  pub readonly answer: List<Entry>,
}
  claim @clues.givens.size == @patch.tiles.size
  // No stretch is longer than the supply of digits, and each is an unbroken piece of a ribbon.
  claim every stretch in @clues.stretches {
    2 <= stretch.tiles.size <= digit_supply and lies_along_a_ribbon(stretch, @patch)
  }
  // A tile that takes a digit is in two stretches, and a blocked one is in none.
  claim every tile, entry in @answer {
    stretch_count(tile, @clues) == if entry == blank { 0 } else { 2 }
  }
  // The answer makes every total exactly, and repeats no digit in a stretch.
  claim solves(@answer, @clues)
  // Deduction alone finds it.
  claim settled_digits(@clues) == @answer
  // There's no other solution.
  claim every entries: List<Entry> {
    if solves(entries, @clues) {
      every stretch in @clues.stretches {
        every tile in stretch.tiles { entries[tile] == @answer[tile] }
      }
    }
  }

// This is the only way to make a puzzle. It's none if the clues break any of the promises above.
pub fn Puzzle.of(take patch: Patch, take clues: Clues) -> Puzzle? {
  if clues.givens.size != patch.tiles.size { return none }
  for stretch in clues.stretches {
    if not 2 <= stretch.tiles.size <= digit_supply { return none }
    if not lies_along_a_ribbon(stretch, patch) { return none }
  }

  answer = settled_digits(clues)
  if not clues.are_solved_by(answer) { return none }
  for tile, entry in answer {
    if stretch_count(tile, clues) != (if entry == blank { 0 } else { 2 }) { return none }
  }

  Puzzle { patch, clues, answer }
}

pub fn Puzzle.is_blocked(self, tile: Int) -> Bool { @answer[tile] == blank }

pub fn Puzzle.open_tiles(self) -> List<Int> {
  List.filled_by(@answer.size, tile => Int(tile)).filter(tile => not @is_blocked(tile))
}

pub fn Puzzle.is_writable(self, tile: Int) -> Bool {
  not @is_blocked(tile) and @clues.givens[tile] == blank
}

fn stretch_count(tile: Int, clues: Clues) -> Int {
  clues.stretches.count(stretch => stretch.tiles.has(tile))
}

fn lies_along_a_ribbon(stretch: Stretch, patch: Patch) -> Bool {
  patch.ribbons.any(
    ribbon => ribbon.family == stretch.family and is_piece_of(stretch.tiles, ribbon)
  )
}

fn is_piece_of(tiles: [Int], ribbon: Ribbon) -> Bool {
  first = tiles.first() else return false
  start = ribbon.tiles.find(first) else return false
  ribbon.tiles[start..].strip_prefix(tiles) is not none
}
