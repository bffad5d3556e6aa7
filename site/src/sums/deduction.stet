// Solving by deduction: look at one stretch at a time, and cross out the options that no way of
// filling it uses. Nothing is ever guessed, so no solution is ever crossed out.
import ./clues { Clues, Stretch, meets, solves }
import ./combinations { can_take, is_filling, narrowed, none_struck, set_of }
import ./digits { Digit, Digits, Entry, all_digits, blank }

// None of these entries has been crossed out.
pub spec fn allows(options: [Digits], entries: [Entry]) -> Bool {
  options.size == entries.size
    and every tile, entry in entries { entry == blank or options[tile].has(entry) }
}

// Every option that's in `fewer` is in `more` too.
pub spec fn is_within(fewer: [Digits], more: [Digits]) -> Bool {
  fewer.size == more.size and every tile, options in fewer {
    every digit: Digit {
      if options.has(digit) { more[tile].has(digit) }
    }
  }
}

// A look at this stretch wouldn't cross out this digit for the tile at this place in it.
pub spec fn is_usable(
  digit: Digit,
  at: Int,
  stretch: Stretch,
  options: [Digits],
  struck: Set<Digits>,
) -> Bool {
  require every tile in stretch.tiles { 0 <= tile < options.size }

  can_take(at, digit, stretch.tiles.map(tile => options[tile]), stretch.total, struck)
}

// A look at this stretch would cross out nothing.
pub spec fn is_spent(stretch: Stretch, options: [Digits], struck: Set<Digits>) -> Bool {
  require every tile in stretch.tiles { 0 <= tile < options.size }

  every at, tile in stretch.tiles {
    every digit: Digit {
      if options[tile].has(digit) { is_usable(digit, at, stretch, options, struck) }
    }
  }
}

// Someone who has used the given digits is left with these options, and no stretch helps them.
pub spec fn is_dead_end(options: [Digits], clues: Clues) -> Bool {
  options.size == clues.givens.size
    and (every tile, given in clues.givens {
      every digit: Digit {
        if given != blank and options[tile].has(digit) { digit == given }
      }
    })
    and every stretch in clues.stretches { is_spent(stretch, options, none_struck) }
}

// Strikes only help, so a stretch that's spent with them is spent without them.
pub proof fn stays_spent(stretch: Stretch, options: [Digits], struck: Set<Digits>) {
  require every tile in stretch.tiles { 0 <= tile < options.size }
  claim if is_spent(stretch, options, struck) { is_spent(stretch, options, none_struck) }

  prove every set: Digits { not none_struck.has(set) }
}

pub proof fn stays_usable(
  digit: Digit,
  at: Int,
  stretch: Stretch,
  fewer: [Digits],
  more: [Digits],
  struck: Set<Digits>,
) {
  require fewer.size == more.size and every tile in stretch.tiles { 0 <= tile < more.size }
  require every tile in stretch.tiles {
    every other: Digit {
      if fewer[tile].has(other) { more[tile].has(other) }
    }
  }

  claim if is_usable(digit, at, stretch, fewer, struck) {
    is_usable(digit, at, stretch, more, struck)
  }

  prove every entries: List<Entry> {
    if is_filling(entries, stretch.tiles.map(tile => fewer[tile]), stretch.total) {
      is_filling(entries, stretch.tiles.map(tile => more[tile]), stretch.total)
    }
  }
}

// The options before any reasoning, when a tile has either its digit or all of them.
pub fn starting_options(entries: [Entry]) -> List<Digits> {
  entries.map(entry => if entry == blank { all_digits } else { Digits.only(entry) })
}

// Crosses out what one stretch rules out, and returns the tiles that lost an option.
pub fn narrow(
  edit options: List<Digits>,
  stretch: Stretch,
  struck: Set<Digits>,
) -> ignorable List<Int> {
  require every tile in stretch.tiles { 0 <= tile < options.size }
  claim options.size == old options.size
  claim every tile in result { stretch.tiles.has(tile) }
  claim every entries: List<Entry> {
    if allows(old options, entries)
        and meets(entries, stretch)
        and not struck.has(set_of(stretch.tiles.map(tile => entries[tile]))) {
      allows(options, entries)
    }
  }

  claim every end: List<Digits> {
    if is_within(end, old options) and is_spent(stretch, end, struck) { is_within(end, options) }
  }

  claim is_within(options, old options)
  claim every tile, left in options { left == (old options)[tile] or stretch.tiles.has(tile) }
  claim every tile in result { options[tile] != (old options)[tile] }
  claim every at, tile in stretch.tiles {
    every digit: Digit {
      if options[tile].has(digit) { is_usable(digit, at, stretch, old options, struck) }
    }
  }

  kept = narrowed(stretch.pick(options), stretch.total, struck)
  prove every end: List<Digits> {
    every at, tile in stretch.tiles {
      every digit: Digit {
        if is_within(end, options) and is_spent(stretch, end, struck) and end[tile].has(digit) {
          kept[at].has(digit)
        }
      }
    }
  } by {
    stays_usable(digit, at, stretch, end, options, struck)
  }

  var changed = List<Int>()
  for at, tile in stretch.tiles {
    if options[tile] != kept[at] { changed.push(tile) }
    options[tile] = options[tile].shared_with(kept[at])
  }

  changed
}

// The options that are left for each tile when no stretch can rule out any more.
pub fn deduce(clues: Clues) -> List<Digits> {
  claim result.size == clues.givens.size
  claim every entries: List<Entry> {
    if solves(entries, clues) { allows(result, entries) }
  }

  // The order of the looks doesn't matter, since no other order stops sooner.
  claim every end: List<Digits> {
    if is_dead_end(end, clues) { is_within(end, result) }
  }

  var options = starting_options(clues.givens)
  var is_stale = List.filled(clues.stretches.size, true)
  crossings = List.filled_by(options.size, tile => clues.stretches_at(tile))
  while is_stale.has(true) {
    for at, stretch in clues.stretches {
      if not is_stale[at] { continue }
      for tile in narrow(edit options, stretch, none_struck) {
        for crossing in crossings[tile] { is_stale[crossing] = true }
      }

      is_stale[at] = false
    }
  }

  options
}

// The digits that deduction settles, with a blank for every other tile.
pub fn settled_digits(clues: Clues) -> List<Entry> {
  claim result.size == clues.givens.size
  claim every entries: List<Entry> {
    if solves(entries, clues) {
      every tile, digit in result {
        digit == blank or entries[tile] == blank or entries[tile] == digit
      }
    }
  }

  claim every end: List<Digits> {
    if is_dead_end(end, clues) {
      every tile, digit in result { digit == blank or end[tile].size() <= 1 }
    }
  }

  deduce(clues).map(options => options.sole_digit())
}
