// Finds a short run of reasoning that settles one more tile. It begins from `start`, the options
// that the player has left for each tile, and uses no combination that they have struck.
import ../sums/clues { Clues, solves }
import ../sums/deduction { allows, is_spent, is_within, narrow }
import ../sums/digits { Digit, Digits, Entry }
import ../sums/foresight { next_round }
import ../sums/strikes { Strikes, spares }
import ./reach { are_rounds, keeps_up, link_keeps_up, reaches, share_a_tile, tile_keeps_up }

// Explanations are compared for this many tiles, and the shortest is used.
const tiles_compared = 5

// A solution that the player hasn't ruled out.
pub spec fn agrees_with(
  solution: [Entry],
  clues: Clues,
  start: [Digits],
  strikes: Strikes,
) -> Bool {
  solves(solution, clues) and allows(start, solution) and spares(strikes, solution, clues)
}

// A chain is a list of stretches to look at in turn. These are the options that it leaves.
pub fn follow(chain: [Int], clues: Clues, start: [Digits], strikes: Strikes) -> List<Digits> {
  require start.size == clues.givens.size
  claim every solution: List<Entry> {
    if agrees_with(solution, clues, start, strikes) { allows(result, solution) }
  }

  claim result.size == start.size
  claim every tile, left in result {
    left == start[tile] or any stretch in clues.stretches { stretch.tiles.has(tile) }
  }

  // It learns at least what the rounds that it reaches do.
  claim every history: List<List<Digits>> {
    if are_rounds(history, clues, strikes) and history[0] == start {
      keeps_up(result, chain, history, clues, strikes)
    }
  }

  var options: List<Digits> = start
  for link, at in chain {
    invariant every history: List<List<Digits>> {
      if are_rounds(history, clues, strikes) and history[0] == start {
        keeps_up(options, chain[..link], history, clues, strikes)
      }
    }

    spec before = options
    narrow(edit options, clues.stretches[at], strikes.at(at))
    prove every history: List<List<Digits>> {
      if are_rounds(history, clues, strikes) and history[0] == start {
        keeps_up(options, chain[..link + 1], history, clues, strikes)
      }
    } by {
      link_keeps_up(before, options, chain, link, history, clues, strikes)
    }
  }

  options
}

// No stretch can narrow these options, and they settle no tile that was open at the start.
pub spec fn is_stuck(options: [Digits], clues: Clues, start: [Digits], strikes: Strikes) -> Bool {
  require start.size == clues.givens.size

  is_progress(options, clues, start, strikes)
    and (every at, stretch in clues.stretches { is_spent(stretch, options, strikes.at(at)) })
    and every tile, first in start { first.size() == 1 or options[tile].size() != 1 }
}

// These options keep to the player's, and lose no solution that those leave.
pub spec fn is_progress(
  options: [Digits],
  clues: Clues,
  start: [Digits],
  strikes: Strikes,
) -> Bool {
  require start.size == clues.givens.size

  is_within(options, start) and every solution: List<Entry> {
    if agrees_with(solution, clues, start, strikes) { allows(options, solution) }
  }
}

// One of the tiles that take the fewest rounds to settle, and a chain that settles it.
pub fn shortest_chain(clues: Clues, start: [Digits], strikes: Strikes) -> (Int, List<Int>)? {
  require start.size == clues.givens.size
  claim if result is some((tile, _)) { 0 <= tile < start.size and start[tile].size() != 1 }
  claim if result is some((tile, _)) {
    any stretch in clues.stretches { stretch.tiles.has(tile) }
  }

  claim if result is none {
    any options: List<Digits> { is_stuck(options, clues, start, strikes) }
  }

  claim if result is some((tile, chain)) { settles(chain, tile, clues, start, strikes) }

  var options: List<Digits> = start
  var history: List<List<Digits>> = [options]
  while newly_settled(options, start).is_empty() {
    invariant is_progress(options, clues, start, strikes)
    invariant are_rounds(history, clues, strikes)
      and history[0] == start
      and history[history.size - 1] == options
    invariant every tile, first in start {
      first.size() == 1
        or options[tile].size() != 1
        or any stretch in clues.stretches { stretch.tiles.has(tile) }
    }

    next = next_round(clues, options, strikes)
    if next == options { return none }
    options = next
    history.push(options)
  }

  var settled = newly_settled(options, start)
  settled.truncate(tiles_compared)
  chains = settled.map(tile => (tile, chain_to(tile, history, clues, start, strikes)))
  chains.min_by(((_, chain)) => chain.size)
}

// What's still needed of an earlier chain, or none if it no longer settles its tile.
pub fn retraced(
  chain: [Int],
  tile: Int,
  clues: Clues,
  start: [Digits],
  strikes: Strikes,
) -> (Int, List<Int>)? {
  require start.size == clues.givens.size and 0 <= tile < start.size
  claim if result is some((same, _)) {
    any stretch in clues.stretches { stretch.tiles.has(same) }
  }

  claim if result is some((same, needed)) {
    same == tile and start[tile].size() != 1 and settles(needed, tile, clues, start, strikes)
  }

  if start[tile].size() == 1 or follow(chain, clues, start, strikes)[tile].size() != 1 {
    return none
  }

  (tile, trimmed(chain, tile, clues, start, strikes))
}

// Following the chain leaves this tile no choice.
pub spec fn settles(
  chain: [Int],
  tile: Int,
  clues: Clues,
  start: [Digits],
  strikes: Strikes,
) -> Bool {
  require start.size == clues.givens.size and 0 <= tile < start.size

  if follow(chain, clues, start, strikes) returns options { options[tile].size() <= 1 }
}

// The history has the options after each round, and its last round has settled this tile.
fn chain_to(
  tile: Int,
  history: [List<Digits>],
  clues: Clues,
  start: [Digits],
  strikes: Strikes,
) -> List<Int> {
  require start.size == clues.givens.size and 0 <= tile < start.size
  proved require are_rounds(history, clues, strikes) and history[0] == start
  proved require any stretch in clues.stretches { stretch.tiles.has(tile) }
  proved require history[history.size - 1][tile].size() == 1
  claim settles(result, tile, clues, start, strikes)

  rounds = history.size - 1
  chain = full_chain(clues.stretches_at(tile), rounds, clues)
  prove every options: List<Digits> {
    if keeps_up(options, chain, history, clues, strikes) { options[tile].size() <= 1 }
  } by {
    tile_keeps_up(tile, rounds, options, chain, history, clues, strikes)
  }

  trimmed(chain, tile, clues, start, strikes)
}

// The tiles that have one option left, and didn't at the start.
fn newly_settled(options: [Digits], start: [Digits]) -> List<Int> {
  require options.size == start.size
  claim every tile in result { 0 <= tile < start.size }
  claim every tile, first in start {
    result.has(tile) == (first.size() != 1 and options[tile].size() == 1)
  }

  List
    .filled_by(start.size, tile => Int(tile))
    .filter(tile => start[tile].size() != 1 and options[tile].size() == 1)
}

// Every stretch that could bear on these within this many rounds, with the farthest first.
fn full_chain(near: [Int], rounds: Int, clues: Clues) -> List<Int> {
  claim every at in near { reaches(result, at, rounds, clues) }

  if rounds <= 0 { return [] }
  farther = full_chain(crossing(near, clues), rounds - 1, clues)
  prove every at in near { reaches(farther + near, at, rounds, clues) }
  farther + near
}

// These stretches, and all that cross them.
fn crossing(near: [Int], clues: Clues) -> List<Int> {
  claim every at in near {
    every other in 0..clues.stretches.size {
      if share_a_tile(at, other, clues) { result.has(other) }
    }
  }

  tiles = near.flat_map(at => clues.stretches[at].tiles)
  found = tiles.flat_map(tile => clues.stretches_at(tile))
  prove every at in near {
    every tile in clues.stretches[at].tiles { tiles.has(tile) }
  }

  prove every tile in tiles {
    every other, stretch in clues.stretches {
      if stretch.tiles.has(tile) { found.has(other) }
    }
  }

  Set.of(found).keys()
}

// Drops each link that the tile can be settled without.
fn trimmed(
  take chain: List<Int>,
  tile: Int,
  clues: Clues,
  start: [Digits],
  strikes: Strikes,
) -> List<Int> {
  require start.size == clues.givens.size and 0 <= tile < start.size
  claim if settles(old chain, tile, clues, start, strikes) {
    settles(result, tile, clues, start, strikes)
  }

  var at = 0
  while at < chain.size {
    shorter = chain[..at] + chain[at + 1..]
    if follow(shorter, clues, start, strikes)[tile].size() == 1 { chain = shorter } else { at += 1 }
  }

  chain
}
