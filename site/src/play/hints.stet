// What the player's work says about each stretch. None of this looks at the answer.
import ../sums/clues { Clues, Stretch, are_peers, meets, solves }
import ../sums/combinations { are_different, is_filling, remaining_combinations, set_of }
import ../sums/deduction { starting_options }
import ../sums/digits { Digit, Digits, Entry, all_digits, blank, no_digits }
import ../sums/strikes { Strikes, spares }

pub type Standing = open | met | broken

// Every digit that's been placed is the one that this solution has there.
spec fn leads_to(entries: [Entry], solution: [Entry]) -> Bool {
  entries.size == solution.size
    and every tile, entry in entries { entry == blank or entry == solution[tile] }
}

// A tile's digit is one of its notes, and a tile with none may be anything.
pub spec fn admits(notes: Digits, digit: Entry) -> Bool { notes == no_digits or notes.has(digit) }

// These digits, one for each of the stretch's tiles, make its total and keep what's placed in it.
spec fn completes(filling: [Entry], stretch: Stretch, entries: [Entry]) -> Bool {
  require every tile in stretch.tiles { 0 <= tile < entries.size }

  filling.size == stretch.tiles.size
    and are_different(filling)
    and filling.sum() == stretch.total
    and every at, tile in stretch.tiles {
      filling[at] != blank and (entries[tile] == blank or entries[tile] == filling[at])
    }
}

// Another tile in one of this tile's stretches has this digit.
spec fn is_taken(digit: Entry, tile: Int, clues: Clues, entries: [Entry]) -> Bool {
  any other, entry in entries { entry == digit and are_peers(tile, other, clues) }
}

// It also gives no empty tile a digit that a crossing stretch has.
spec fn fits(filling: [Entry], stretch: Stretch, clues: Clues, entries: [Entry]) -> Bool {
  require every tile in stretch.tiles { 0 <= tile < entries.size }

  completes(filling, stretch, entries) and every at, tile in stretch.tiles {
    entries[tile] != blank or not is_taken(filling[at], tile, clues, entries)
  }
}

// A stretch is broken once its own digits leave no way to reach its total.
pub fn standing_of(stretch: Stretch, entries: [Entry]) -> Standing {
  require every tile in stretch.tiles { 0 <= tile < entries.size }
  claim (result == :met) == meets(entries, stretch)
  claim (result != :broken) == any filling: List<Entry> { completes(filling, stretch, entries) }

  // A player who's on the way to a solution is never told otherwise.
  claim every solution: List<Entry> {
    if leads_to(entries, solution) and meets(solution, stretch) { result != :broken }
  }

  if stretch.is_met_by(entries) { return :met }
  options = starting_options(stretch.pick(entries))
  prove every filling: List<Entry> {
    completes(filling, stretch, entries) == is_filling(filling, options, stretch.total)
  }

  if remaining_combinations(options, stretch.total).is_empty() { :broken } else { :open }
}

// Whether another tile in one of this tile's stretches has the same digit.
pub fn is_repeated(tile: Int, clues: Clues, entries: [Entry]) -> Bool {
  require 0 <= tile < entries.size and entries.size == clues.givens.size
  claim result == (entries[tile] != blank and is_taken(entries[tile], tile, clues, entries))

  entries[tile] != blank and clues.peers_of(tile).any(other => entries[other] == entries[tile])
}

// The combinations that fit the digits in a stretch, and those in the stretches that cross it.
pub fn combinations_left(at: Int, clues: Clues, entries: [Entry]) -> List<Digits> {
  require 0 <= at < clues.stretches.size and entries.size == clues.givens.size
  claim every set in result {
    set.size() == clues.stretches[at].tiles.size and set.sum() == clues.stretches[at].total
  }

  // The list has just the combinations that can still be laid out, and has each of them once.
  claim every set: Digits {
    result.has(set) == any filling: List<Entry> {
      fits(filling, clues.stretches[at], clues, entries) and set_of(filling) == set
    }
  }

  claim result.all_distinct(set => set.bits)

  // While the player has made no mistake, the right combination is on the list.
  claim every solution: List<Entry> {
    if leads_to(entries, solution) and solves(solution, clues) {
      result.has(set_of(clues.stretches[at].tiles.map(tile => solution[tile])))
    }
  }

  stretch = clues.stretches[at]
  options = stretch.tiles.map(tile => options_at(tile, clues, entries))
  remaining_combinations(options, stretch.total)
}

// The listed combinations that don't fade, since they can be laid out as the notes have it.
pub fn combinations_noted(
  at: Int,
  clues: Clues,
  entries: [Entry],
  notes: [Digits],
) -> List<Digits> {
  require 0 <= at < clues.stretches.size
  require entries.size == clues.givens.size and notes.size == entries.size
  claim every set: Digits {
    result.has(set) == any filling: List<Entry> {
      fits(filling, clues.stretches[at], clues, entries)
        and set_of(filling) == set
        and every place, tile in clues.stretches[at].tiles { admits(notes[tile], filling[place]) }
    }
  }

  // While the player's digits and notes are right, the true combination never fades.
  claim every solution: List<Entry> {
    if leads_to(entries, solution)
        and solves(solution, clues)
        and every tile, digit in solution { admits(notes[tile], digit) } {
      result.has(set_of(clues.stretches[at].tiles.map(tile => solution[tile])))
    }
  }

  stretch = clues.stretches[at]
  listed = stretch.tiles.map(tile => options_at(tile, clues, entries))
  options = List.filled_by(listed.size, place => cut_to(notes[stretch.tiles[place]], listed[place]))
  prove every filling: List<Entry> {
    is_filling(filling, listed, stretch.total) == fits(filling, stretch, clues, entries)
  }

  prove every filling: List<Entry> {
    is_filling(filling, options, stretch.total)
      == (is_filling(filling, listed, stretch.total)
        and every place, tile in stretch.tiles { admits(notes[tile], filling[place]) })
  }

  remaining_combinations(options, stretch.total)
}

// The options that are among a tile's notes, or all of them if it has none.
pub fn cut_to(notes: Digits, options: Digits) -> Digits {
  claim every digit: Entry {
    result.has(digit) == (options.has(digit) and admits(notes, digit))
  }

  if notes == no_digits { options } else { options.shared_with(notes) }
}

// The digit is in a combination of this stretch that's listed and isn't struck.
spec fn is_offered(
  digit: Digit,
  at: Int,
  clues: Clues,
  entries: [Entry],
  strikes: Strikes,
) -> Bool {
  require 0 <= at < clues.stretches.size and entries.size == clues.givens.size

  any filling: List<Entry> {
    fits(filling, clues.stretches[at], clues, entries)
      and set_of(filling).has(digit)
      and not strikes.at(at).has(set_of(filling))
  }
}

// The notes that Fill notes has for an empty tile.
pub fn notes_for(tile: Int, clues: Clues, entries: [Entry], strikes: Strikes) -> Digits {
  require 0 <= tile < entries.size and entries.size == clues.givens.size
  claim if entries[tile] == blank {
    every digit: Digit {
      result.has(digit)
        == (not is_taken(digit, tile, clues, entries) and every at, stretch in clues.stretches {
          not stretch.tiles.has(tile) or is_offered(digit, at, clues, entries, strikes)
        })
    }
  }

  // While the player's digits and strikes are right, the true digit is never left out.
  claim every solution: List<Entry> {
    if leads_to(entries, solution)
        and solves(solution, clues)
        and spares(strikes, solution, clues) {
      solution[tile] == blank or result.has(solution[tile])
    }
  }

  unwritten = options_at(tile, clues, entries)
  own = clues.stretches_at(tile)
  var notes = unwritten
  for done, at in own {
    invariant every digit: Digit {
      notes.has(digit)
        == (unwritten.has(digit)
          and every other in own[..done] { is_offered(digit, other, clues, entries, strikes) })
    }

    notes = notes.shared_with(offered_digits(at, clues, entries, strikes))
  }

  notes
}

fn offered_digits(at: Int, clues: Clues, entries: [Entry], strikes: Strikes) -> Digits {
  require 0 <= at < clues.stretches.size and entries.size == clues.givens.size
  claim every digit: Digit {
    result.has(digit) == is_offered(digit, at, clues, entries, strikes)
  }

  claim every solution: List<Entry> {
    if leads_to(entries, solution)
        and solves(solution, clues)
        and spares(strikes, solution, clues) {
      every tile in clues.stretches[at].tiles { result.has(solution[tile]) }
    }
  }

  struck = strikes.at(at)
  listed = combinations_left(at, clues, entries)
  var offered = no_digits
  for done, set in listed {
    invariant every digit: Digit {
      offered.has(digit)
        == any other in listed[..done] { other.has(digit) and not struck.has(other) }
    }

    if not struck.has(set) { offered = offered.joined_with(set) }
  }

  offered
}

fn options_at(tile: Int, clues: Clues, entries: [Entry]) -> Digits {
  require 0 <= tile < entries.size and entries.size == clues.givens.size
  claim every solution: List<Entry> {
    if leads_to(entries, solution) and solves(solution, clues) and solution[tile] != blank {
      result.has(solution[tile])
    }
  }

  claim every digit: Entry {
    result.has(digit)
      == if entries[tile] == blank {
        digit != blank and not is_taken(digit, tile, clues, entries)
      } else {
        digit == entries[tile]
      }
  }

  if entries[tile] != blank { return Digits.only(entries[tile]) }
  var options = all_digits
  peers = clues.peers_of(tile)
  for done, other in peers {
    invariant every digit: Entry {
      options.has(digit)
        == (digit != blank and every peer in peers[..done] { entries[peer] != digit })
    }

    options = options.without(entries[other])
  }

  options
}
