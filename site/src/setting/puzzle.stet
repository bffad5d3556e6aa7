// A finished puzzle. Its claims are the promises that the page makes about every one.
import ../sums/clues { Clues, Stretch, solves }
import ../sums/deduction { is_dead_end, settled_digits }
import ../sums/digits { Digits, Entry, blank, digit_supply }
import ../tiling/patch { Patch }
import ../tiling/ribbon { Ribbon }

pub type Puzzle {
  pub readonly patch: Patch,
  pub readonly clues: Clues,
  pub readonly answer: List<Entry>,
}
  claim @clues.givens.size == @patch.tiles.size
  // No stretch is longer than the supply of digits.
  claim every stretch in @clues.stretches { 2 <= stretch.tiles.size <= digit_supply }
  // Each is an unbroken piece of a ribbon, which only ends at a blocked tile or the rim.
  claim every stretch in @clues.stretches {
    any ribbon in @patch.ribbons { is_whole_run(stretch, ribbon, @answer) }
  }
  // A tile that takes a digit is in two stretches, and a blocked one is in none.
  claim every tile, entry in @answer {
    stretch_count(tile, @clues) == if entry == blank { 0 } else { 2 }
  }
  // One of those two is on each of its ribbons.
  claim every ribbon in @patch.ribbons {
    every tile in ribbon.tiles {
      @answer.get(tile) == blank
        or @clues.stretches.count(it => it.family == ribbon.family and it.tiles.has(tile)) == 1
    }
  }
  // The answer makes every total exactly, and repeats no digit in a stretch.
  claim solves(@answer, @clues)
  // Deduction alone finds it.
  claim settled_digits(@clues) == @answer
  // It does so in whatever order the stretches are looked at, so nobody is ever left to guess.
  claim every end: List<Digits> {
    if is_dead_end(end, @clues) {
      every tile, entry in @answer { entry == blank or end[tile].size() <= 1 }
    }
  }
  // There's no other solution.
  claim every entries: List<Entry> {
    if solves(entries, @clues) {
      every stretch in @clues.stretches {
        every tile in stretch.tiles { entries[tile] == @answer[tile] }
      }
    }
  }

spec fn is_whole_run(stretch: Stretch, ribbon: Ribbon, answer: [Entry]) -> Bool {
  stretch.family == ribbon.family and any start in 0..ribbon.tiles.size {
    end = start + stretch.tiles.size
    end <= ribbon.tiles.size
      and ribbon.tiles[start..end] == stretch.tiles
      and (start == 0 or answer.get(ribbon.tiles[start - 1]) == blank)
      and (end == ribbon.tiles.size or answer.get(ribbon.tiles[end]) == blank)
  }
}

// This is the only way to make a puzzle. It's none if the clues break any of the promises above.
pub fn Puzzle.of(take patch: Patch, take clues: Clues) -> Puzzle? {
  if clues.givens.size != patch.tiles.size { return none }
  for stretch in clues.stretches {
    if not 2 <= stretch.tiles.size <= digit_supply { return none }
  }

  answer = settled_digits(clues)
  if not clues.are_solved_by(answer) { return none }
  for tile, entry in answer {
    if stretch_count(tile, clues) != (if entry == blank { 0 } else { 2 }) { return none }
  }

  for stretch in clues.stretches {
    if not patch.ribbons.any(ribbon => spans_a_run(stretch, ribbon, answer)) { return none }
  }

  for ribbon in patch.ribbons {
    for tile in ribbon.tiles {
      along = clues.stretches.count(it => it.family == ribbon.family and it.tiles.has(tile))
      if answer[tile] != blank and along != 1 { return none }
    }
  }

  Puzzle { patch, clues, answer }
}

pub fn Puzzle.is_blocked(self, tile: Int) -> Bool { @answer[tile] == blank }

pub fn Puzzle.open_tiles(self) -> List<Int> {
  List.filled_by(@answer.size, tile => Int(tile)).filter(tile => not @is_blocked(tile))
}

pub fn Puzzle.is_writable(self, tile: Int) -> Bool {
  not @is_blocked(tile) and @clues.givens[tile] == blank
}

fn stretch_count(tile: Int, clues: Clues) -> Int {
  clues.stretches.count(stretch => stretch.tiles.has(tile))
}

fn spans_a_run(stretch: Stretch, ribbon: Ribbon, answer: [Entry]) -> Bool {
  claim if result { is_whole_run(stretch, ribbon, answer) }

  if stretch.family != ribbon.family { return false }
  first = stretch.tiles.first() else return false
  start = ribbon.tiles.find(first) else return false
  beyond = ribbon.tiles[start..].strip_prefix(stretch.tiles) else return false
  (start == 0 or answer[ribbon.tiles[start - 1]] == blank)
    and (beyond.is_empty() or answer[beyond[0]] == blank)
}
