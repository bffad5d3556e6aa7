// Solving by deduction: look at one stretch at a time, and cross out the options that no way of
// filling it uses. Nothing is ever guessed, so no solution is ever crossed out.
import ./clues { Clues, Stretch, meets, solves }
import ./combinations { is_filling, narrowed }
import ./digits { Digits, Entry, all_digits, blank }

// None of these entries has been crossed out.
pub spec fn allows(options: [Digits], entries: [Entry]) -> Bool {
  options.size == entries.size
    and every tile, entry in entries { entry == blank or options[tile].has(entry) }
}

// The options before any reasoning, when a tile has either its digit or all of them.
pub fn starting_options(entries: [Entry]) -> List<Digits> {
  entries.map(entry => if entry == blank { all_digits } else { Digits.only(entry) })
}

// Crosses out what one stretch rules out, and returns the tiles that lost an option.
pub fn narrow(edit options: List<Digits>, stretch: Stretch) -> ignorable List<Int> {
  require every tile in stretch.tiles { 0 <= tile < options.size }
  claim options.size == old options.size
  claim every tile in result { stretch.tiles.has(tile) }
  claim every entries: List<Entry> {
    if allows(old options, entries) and meets(entries, stretch) { allows(options, entries) }
  }

  kept = narrowed(stretch.pick(options), stretch.total)
  var changed = List<Int>()
  for at, tile in stretch.tiles {
    if options[tile] != kept[at] { changed.push(tile) }
    options[tile] = kept[at]
  }

  changed
}

// The options that are left for each tile when no stretch can rule out any more.
pub fn deduce(clues: Clues) -> List<Digits> {
  claim result.size == clues.givens.size
  claim every entries: List<Entry> {
    if solves(entries, clues) { allows(result, entries) }
  }

  var options = starting_options(clues.givens)
  var is_stale = List.filled(clues.stretches.size, true)
  crossings = List.filled_by(options.size, tile => clues.stretches_at(tile))
  while is_stale.has(true) {
    for at, stretch in clues.stretches {
      if not is_stale[at] { continue }
      for tile in narrow(edit options, stretch) {
        for crossing in crossings[tile] { is_stale[crossing] = true }
      }

      is_stale[at] = false
    }
  }

  options
}

// The digits that deduction settles, with a blank for every other tile.
pub fn settled_digits(clues: Clues) -> List<Entry> {
  claim result.size == clues.givens.size
  claim every entries: List<Entry> {
    if solves(entries, clues) {
      every tile, digit in result {
        digit == blank or entries[tile] == blank or entries[tile] == digit
      }
    }
  }

  deduce(clues).map(options => options.sole_digit())
}
