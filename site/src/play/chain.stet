// Finds a short run of reasoning that settles one more tile.
import ../sums/clues { Clues, solves }
import ../sums/deduction { allows, is_spent, is_within, narrow, starting_options }
import ../sums/digits { Digit, Digits, Entry, blank }
import ../sums/foresight { next_round }

// Explanations are compared for this many tiles, and the shortest is used.
const tiles_compared = 5

// A chain is a list of stretches to look at in turn. These are the options that it leaves.
pub fn follow(chain: [Int], clues: Clues, entries: [Entry]) -> List<Digits> {
  require entries.size == clues.givens.size
  claim every solution: List<Entry> {
    if solves(solution, clues) and allows(starting_options(entries), solution) {
      allows(result, solution)
    }
  }

  var options = starting_options(entries)
  for at in chain { narrow(edit options, clues.stretches[at]) }
  options
}

// No stretch can narrow these options, and they settle none of the empty tiles.
pub spec fn is_stuck(options: [Digits], clues: Clues, entries: [Entry]) -> Bool {
  require entries.size == clues.givens.size

  is_progress(options, clues, entries)
    and (every stretch in clues.stretches { is_spent(stretch, options) })
    and every tile, entry in entries { entry != blank or options[tile].size() != 1 }
}

// These options keep to the digits that are placed, and lose no solution that has those digits.
pub spec fn is_progress(options: [Digits], clues: Clues, entries: [Entry]) -> Bool {
  require entries.size == clues.givens.size

  is_within(options, starting_options(entries)) and every solution: List<Entry> {
    if solves(solution, clues) and allows(starting_options(entries), solution) {
      allows(options, solution)
    }
  }
}

// One of the tiles that take the fewest rounds to settle, and a chain that settles it.
pub fn shortest_chain(clues: Clues, entries: [Entry]) -> (Int, List<Int>)? {
  require entries.size == clues.givens.size
  claim if result is some((tile, _)) { 0 <= tile < entries.size and entries[tile] == blank }
  claim if result is some((tile, _)) {
    any stretch in clues.stretches { stretch.tiles.has(tile) }
  }

  claim if result is none {
    any options: List<Digits> { is_stuck(options, clues, entries) }
  }

  var options = starting_options(entries), rounds = 0
  while newly_settled(options, entries).is_empty() {
    invariant is_progress(options, clues, entries)
    invariant every tile, entry in entries {
      entry != blank
        or options[tile].size() != 1
        or any stretch in clues.stretches { stretch.tiles.has(tile) }
    }

    next = next_round(clues, options)
    if next == options { return none }
    options = next
    rounds += 1
  }

  var settled = newly_settled(options, entries)
  settled.truncate(tiles_compared)
  chains =
    settled.map(tile => (tile, trimmed(full_chain(tile, rounds, clues), tile, clues, entries)))
  chains.min_by(((_, chain)) => chain.size)
}

// The empty tiles that have one option left.
fn newly_settled(options: [Digits], entries: [Entry]) -> List<Int> {
  require options.size == entries.size
  claim every tile in result { 0 <= tile < entries.size }
  claim every tile, entry in entries {
    result.has(tile) == (entry == blank and options[tile].size() == 1)
  }

  List
    .filled_by(entries.size, tile => Int(tile))
    .filter(tile => entries[tile] == blank and options[tile].size() == 1)
}

// Every stretch that could bear on a tile within this many rounds, with the farthest first.
fn full_chain(tile: Int, rounds: Int, clues: Clues) -> List<Int> {
  var chain = List<Int>(), reach = clues.stretches_at(tile)
  for _ in 0..rounds {
    chain = reach + chain
    crossing =
      reach.flat_map(at => clues.stretches[at].tiles).flat_map(it => clues.stretches_at(it))
    reach = Set.of(crossing).keys()
  }

  chain
}

// Drops each link that the tile can be settled without.
fn trimmed(take chain: List<Int>, tile: Int, clues: Clues, entries: [Entry]) -> List<Int> {
  var at = 0
  while at < chain.size {
    shorter = chain[..at] + chain[at + 1..]
    if follow(shorter, clues, entries)[tile].size() == 1 { chain = shorter } else { at += 1 }
  }

  chain
}
