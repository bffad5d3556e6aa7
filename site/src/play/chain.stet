// Finds a short run of reasoning that settles one more tile.
import ../sums/clues { Clues, solves }
import ../sums/deduction { allows, is_spent, is_within, narrow, starting_options }
import ../sums/digits { Digit, Digits, Entry, blank }
import ../sums/foresight { next_round }
import ./reach { are_rounds, keeps_up, link_keeps_up, reaches, share_a_tile, tile_keeps_up }

// Explanations are compared for this many tiles, and the shortest is used.
const tiles_compared = 5

// A chain is a list of stretches to look at in turn. These are the options that it leaves.
pub fn follow(chain: [Int], clues: Clues, entries: [Entry]) -> List<Digits> {
  require entries.size == clues.givens.size
  claim every solution: List<Entry> {
    if solves(solution, clues) and allows(starting_options(entries), solution) {
      allows(result, solution)
    }
  }

  claim result.size == entries.size

  // It learns at least what the rounds that it reaches do.
  claim every history: List<List<Digits>> {
    if are_rounds(history, clues) and history[0] == starting_options(entries) {
      keeps_up(result, chain, history, clues)
    }
  }

  var options = starting_options(entries)
  for link, at in chain {
    invariant every history: List<List<Digits>> {
      if are_rounds(history, clues) and history[0] == starting_options(entries) {
        keeps_up(options, chain[..link], history, clues)
      }
    }

    spec before = options
    narrow(edit options, clues.stretches[at])
    prove every history: List<List<Digits>> {
      if are_rounds(history, clues) and history[0] == starting_options(entries) {
        keeps_up(options, chain[..link + 1], history, clues)
      }
    } by {
      link_keeps_up(before, options, chain, link, history, clues)
    }
  }

  options
}

// No stretch can narrow these options, and they settle none of the empty tiles.
pub spec fn is_stuck(options: [Digits], clues: Clues, entries: [Entry]) -> Bool {
  require entries.size == clues.givens.size

  is_progress(options, clues, entries)
    and (every stretch in clues.stretches { is_spent(stretch, options) })
    and every tile, entry in entries { entry != blank or options[tile].size() != 1 }
}

// These options keep to the digits that are placed, and lose no solution that has those digits.
pub spec fn is_progress(options: [Digits], clues: Clues, entries: [Entry]) -> Bool {
  require entries.size == clues.givens.size

  is_within(options, starting_options(entries)) and every solution: List<Entry> {
    if solves(solution, clues) and allows(starting_options(entries), solution) {
      allows(options, solution)
    }
  }
}

// One of the tiles that take the fewest rounds to settle, and a chain that settles it.
pub fn shortest_chain(clues: Clues, entries: [Entry]) -> (Int, List<Int>)? {
  require entries.size == clues.givens.size
  claim if result is some((tile, _)) { 0 <= tile < entries.size and entries[tile] == blank }
  claim if result is some((tile, _)) {
    any stretch in clues.stretches { stretch.tiles.has(tile) }
  }

  claim if result is none {
    any options: List<Digits> { is_stuck(options, clues, entries) }
  }

  claim if result is some((tile, chain)) { settles(chain, tile, clues, entries) }

  var options = starting_options(entries)
  var history: List<List<Digits>> = [options]
  while newly_settled(options, entries).is_empty() {
    invariant is_progress(options, clues, entries)
    invariant are_rounds(history, clues)
      and history[0] == starting_options(entries)
      and history[history.size - 1] == options
    invariant every tile, entry in entries {
      entry != blank
        or options[tile].size() != 1
        or any stretch in clues.stretches { stretch.tiles.has(tile) }
    }

    next = next_round(clues, options)
    if next == options { return none }
    options = next
    history.push(options)
  }

  var settled = newly_settled(options, entries)
  settled.truncate(tiles_compared)
  chains = settled.map(tile => (tile, chain_to(tile, history, clues, entries)))
  chains.min_by(((_, chain)) => chain.size)
}

// Following the chain leaves this tile no choice.
pub spec fn settles(chain: [Int], tile: Int, clues: Clues, entries: [Entry]) -> Bool {
  require entries.size == clues.givens.size and 0 <= tile < entries.size

  if follow(chain, clues, entries) returns options { options[tile].size() <= 1 }
}

// The history has the options after each round, and its last round has settled this tile.
fn chain_to(tile: Int, history: [List<Digits>], clues: Clues, entries: [Entry]) -> List<Int> {
  require entries.size == clues.givens.size and 0 <= tile < entries.size
  proved require are_rounds(history, clues) and history[0] == starting_options(entries)
  proved require any stretch in clues.stretches { stretch.tiles.has(tile) }
  proved require history[history.size - 1][tile].size() == 1
  claim settles(result, tile, clues, entries)

  rounds = history.size - 1
  chain = full_chain(clues.stretches_at(tile), rounds, clues)
  prove every options: List<Digits> {
    if keeps_up(options, chain, history, clues) { options[tile].size() <= 1 }
  } by {
    tile_keeps_up(tile, rounds, options, chain, history, clues)
  }

  trimmed(chain, tile, clues, entries)
}

// The empty tiles that have one option left.
fn newly_settled(options: [Digits], entries: [Entry]) -> List<Int> {
  require options.size == entries.size
  claim every tile in result { 0 <= tile < entries.size }
  claim every tile, entry in entries {
    result.has(tile) == (entry == blank and options[tile].size() == 1)
  }

  List
    .filled_by(entries.size, tile => Int(tile))
    .filter(tile => entries[tile] == blank and options[tile].size() == 1)
}

// Every stretch that could bear on these within this many rounds, with the farthest first.
fn full_chain(near: [Int], rounds: Int, clues: Clues) -> List<Int> {
  claim every at in near { reaches(result, at, rounds, clues) }

  if rounds <= 0 { return [] }
  farther = full_chain(crossing(near, clues), rounds - 1, clues)
  prove every at in near { reaches(farther + near, at, rounds, clues) }
  farther + near
}

// These stretches, and all that cross them.
fn crossing(near: [Int], clues: Clues) -> List<Int> {
  claim every at in near {
    every other in 0..clues.stretches.size {
      if share_a_tile(at, other, clues) { result.has(other) }
    }
  }

  tiles = near.flat_map(at => clues.stretches[at].tiles)
  found = tiles.flat_map(tile => clues.stretches_at(tile))
  prove every at in near {
    every tile in clues.stretches[at].tiles { tiles.has(tile) }
  }

  prove every tile in tiles {
    every other, stretch in clues.stretches {
      if stretch.tiles.has(tile) { found.has(other) }
    }
  }

  Set.of(found).keys()
}

// Drops each link that the tile can be settled without.
fn trimmed(take chain: List<Int>, tile: Int, clues: Clues, entries: [Entry]) -> List<Int> {
  require entries.size == clues.givens.size and 0 <= tile < entries.size
  claim if settles(old chain, tile, clues, entries) { settles(result, tile, clues, entries) }

  var at = 0
  while at < chain.size {
    shorter = chain[..at] + chain[at + 1..]
    if follow(shorter, clues, entries)[tile].size() == 1 { chain = shorter } else { at += 1 }
  }

  chain
}
