// Why a chain, which looks at only some stretches and one at a time, learns as much about its tile
// as whole rounds of deduction do. This file is all proof, and none of it runs.
import ../sums/clues { Clues }
import ../sums/deduction { is_usable, is_within, stays_usable }
import ../sums/digits { Digit, Digits }
import ../sums/foresight { is_round }
import ../sums/strikes { Strikes }

// The options at the start, and after each round.
pub spec fn are_rounds(history: [List<Digits>], clues: Clues, strikes: Strikes) -> Bool {
  history.size > 0
    and (every options in history { options.size == clues.givens.size })
    and every round in 1..history.size {
      is_round(history[round - 1], history[round], clues, strikes)
    }
}

pub spec fn share_a_tile(a: Int, b: Int, clues: Clues) -> Bool {
  0 <= a < clues.stretches.size
    and 0 <= b < clues.stretches.size
    and any tile in clues.stretches[a].tiles { clues.stretches[b].tiles.has(tile) }
}

// The chain looks at this stretch, after it has reached all that meet it for one round fewer.
pub spec fn reaches(chain: [Int], at: Int, rounds: Int, clues: Clues) -> Bool {
  if rounds <= 0 { return true }
  any link in 0..chain.size {
    chain[link] == at and every other in 0..clues.stretches.size {
      if share_a_tile(at, other, clues) { reaches(chain[..link], other, rounds - 1, clues) }
    }
  }
}

// These options lack all that this stretch would cross out of the earlier ones.
pub spec fn has_heeded(
  options: [Digits],
  at: Int,
  earlier: [Digits],
  clues: Clues,
  strikes: Strikes,
) -> Bool {
  require 0 <= at < clues.stretches.size
  require options.size == clues.givens.size and earlier.size == clues.givens.size

  every place, tile in clues.stretches[at].tiles {
    every digit: Digit {
      if options[tile].has(digit) {
        is_usable(digit, place, clues.stretches[at], earlier, strikes.at(at))
      }
    }
  }
}

// Each stretch that the chain has reached for some round has crossed out all that it does then.
pub spec fn keeps_up(
  options: [Digits],
  chain: [Int],
  history: [List<Digits>],
  clues: Clues,
  strikes: Strikes,
) -> Bool {
  require are_rounds(history, clues, strikes)

  is_within(options, history[0]) and every at in 0..clues.stretches.size {
    every round in 1..history.size {
      if reaches(chain, at, round, clues) {
        has_heeded(options, at, history[round - 1], clues, strikes)
      }
    }
  }
}

// A tile whose stretches have all been reached is narrowed as far as it is in that round.
pub proof fn tile_keeps_up(
  tile: Int,
  round: Int,
  options: [Digits],
  chain: [Int],
  history: [List<Digits>],
  clues: Clues,
  strikes: Strikes,
) {
  require are_rounds(history, clues, strikes) and keeps_up(options, chain, history, clues, strikes)
  require 0 <= round < history.size and any stretch in clues.stretches { stretch.tiles.has(tile) }
  require every at, stretch in clues.stretches {
    if stretch.tiles.has(tile) { reaches(chain, at, round, clues) }
  }

  claim every digit: Digit {
    if options[tile].has(digit) { history[round][tile].has(digit) }
  }

  if round == 0 { return }
  prove every at, stretch in clues.stretches {
    if stretch.tiles.has(tile) { has_heeded(options, at, history[round - 1], clues, strikes) }
  }

  prove every digit: Digit {
    if options[tile].has(digit) { history[round - 1][tile].has(digit) }
  }

  prove is_round(history[round - 1], history[round], clues, strikes)
}

// One more look keeps the options up with all that the longer chain reaches.
pub proof fn link_keeps_up(
  before: [Digits],
  after: [Digits],
  chain: [Int],
  link: Int,
  history: [List<Digits>],
  clues: Clues,
  strikes: Strikes,
) {
  require are_rounds(history, clues, strikes)
    and 0 <= link < chain.size
    and 0 <= chain[link] < clues.stretches.size
  require keeps_up(before, chain[..link], history, clues, strikes)
  require is_within(after, before) and has_heeded(after, chain[link], before, clues, strikes)
  claim keeps_up(after, chain[..link + 1], history, clues, strikes)

  prove every at in 0..clues.stretches.size {
    every round in 1..history.size {
      if reaches(chain[..link + 1], at, round, clues) {
        has_heeded(after, at, history[round - 1], clues, strikes)
      }
    }
  } by {
    // Only the stretch that this link looks at can have been reached for a further round.
    if not reaches(chain[..link], at, round, clues) {
      prove every tile in clues.stretches[at].tiles {
        every digit: Digit {
          if before[tile].has(digit) { history[round - 1][tile].has(digit) }
        }
      } by {
        tile_keeps_up(tile, round - 1, before, chain[..link], history, clues, strikes)
      }

      prove every place, tile in clues.stretches[at].tiles {
        every digit: Digit {
          if after[tile].has(digit) {
            is_usable(digit, place, clues.stretches[at], history[round - 1], strikes.at(at))
          }
        }
      } by {
        stays_usable(digit, place, clues.stretches[at], before, history[round - 1], strikes.at(at))
      }
    }
  }
}
