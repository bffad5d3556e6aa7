// What the digits on the board say about each stretch. None of this looks at the answer.
import ../sums/clues { Clues, Stretch, meets, solves }
import ../sums/combinations { remaining_combinations, set_of }
import ../sums/deduction { starting_options }
import ../sums/digits { Digits, Entry, all_digits, blank }

pub type Standing = open | met | broken

// Every digit that's been placed is the one that this solution has there.
spec fn leads_to(entries: [Entry], solution: [Entry]) -> Bool {
  entries.size == solution.size
    and every tile, entry in entries { entry == blank or entry == solution[tile] }
}

// A stretch is broken once its own digits leave no way to reach its total.
pub fn standing_of(stretch: Stretch, entries: [Entry]) -> Standing {
  require every tile in stretch.tiles { 0 <= tile < entries.size }
  claim (result == :met) == meets(entries, stretch)

  // A player who's on the way to a solution is never told otherwise.
  claim every solution: List<Entry> {
    if leads_to(entries, solution) and meets(solution, stretch) { result != :broken }
  }

  if stretch.is_met_by(entries) { return :met }
  options = starting_options(stretch.pick(entries))
  if remaining_combinations(options, stretch.total).is_empty() { :broken } else { :open }
}

// Whether another tile in one of this tile's stretches has the same digit.
pub fn is_repeated(tile: Int, clues: Clues, entries: [Entry]) -> Bool {
  entries[tile] != blank and clues.peers_of(tile).any(other => entries[other] == entries[tile])
}

// The combinations that fit the digits in a stretch, and those in the stretches that cross it.
pub fn combinations_left(at: Int, clues: Clues, entries: [Entry]) -> List<Digits> {
  require 0 <= at < clues.stretches.size and entries.size == clues.givens.size
  claim every set in result {
    set.size() == clues.stretches[at].tiles.size and set.sum() == clues.stretches[at].total
  }

  // While the player has made no mistake, the right combination is on the list.
  claim every solution: List<Entry> {
    if leads_to(entries, solution) and solves(solution, clues) {
      result.has(set_of(clues.stretches[at].tiles.map(tile => solution[tile])))
    }
  }

  stretch = clues.stretches[at]
  options = stretch.tiles.map(tile => options_at(tile, clues, entries))
  remaining_combinations(options, stretch.total)
}

fn options_at(tile: Int, clues: Clues, entries: [Entry]) -> Digits {
  require 0 <= tile < entries.size and entries.size == clues.givens.size
  claim every solution: List<Entry> {
    if leads_to(entries, solution) and solves(solution, clues) and solution[tile] != blank {
      result.has(solution[tile])
    }
  }

  if entries[tile] != blank { return Digits.only(entries[tile]) }
  var options = all_digits
  for other in clues.peers_of(tile) { options = options.without(entries[other]) }
  options
}
