// Chooses the hidden digits. Random ones give totals that say almost nothing, so they're changed
// one at a time, keeping each change that lets deduction get at least as far.
import random { Rng }
import ../sums/clues { Clues, Stretch }
import ../sums/deduction { deduce }
import ../sums/digits { Digit, Digits, Entry, all_digits, blank }
import ../tiling/ribbon { Ribbon }

// The clues whose totals these digits make.
pub fn clues_for(runs: [Ribbon], answer: [Entry], givens: [Entry]) -> Clues {
  stretches = runs.map(run => {
    Stretch { family: run.family, tiles: run.tiles, total: run.tiles.sum(tile => answer[tile]) }
  })

  Clues(givens, stretches)
}

// Digits that never repeat in a run, or none if the filling paints itself into a corner.
pub fn random_answer(runs: [Ribbon], tile_count: Int, edit rng: Rng) -> List<Entry>? {
  var answer = List.filled(tile_count, Entry(blank))
  for run in runs {
    for tile in run.tiles {
      if answer[tile] == blank {
        answer[tile] = try rng.choice(free_digits(tile, runs, answer))
      }
    }
  }

  answer
}

// The digits that neither of a tile's runs has yet.
fn free_digits(tile: Int, runs: [Ribbon], answer: [Entry]) -> List<Digit> {
  var free = all_digits
  for run in runs {
    if not run.tiles.has(tile) { continue }
    for other in run.tiles { free = free.without(answer[other]) }
  }

  free.list()
}

// Each tile, listed once for every wrong digit that deduction can't cross out for it.
fn doubts(runs: [Ribbon], answer: [Entry]) -> List<Int> {
  options = deduce(clues_for(runs, answer, List.filled(answer.size, Entry(blank))))
  var doubts = List<Int>()
  for tile, left in options {
    if answer[tile] != blank { doubts.grow_by(left.size() - 1, tile) }
  }

  doubts
}

// Stops after this many trials, or as soon as the totals alone settle every tile.
pub fn tune(edit answer: List<Entry>, runs: [Ribbon], trials: Int, edit rng: Rng) {
  var least = doubts(runs, answer)
  for _ in 0..trials {
    tile = rng.choice(least) else return
    digit = rng.choice(free_digits(tile, runs, answer)) else continue
    before = replace(edit answer[tile], digit)
    now = doubts(runs, answer)
    if now.size <= least.size { least = now } else { answer[tile] = before }
  }
}
