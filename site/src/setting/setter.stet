// Sets a puzzle from a seed: lay a patch, block some tiles, tune the digits, and give a few away.
import random { Rng }
import ../sums/clues { Clues }
import ../sums/digits { Entry, blank }
import ../sums/foresight { solve_with_foresight }
import ../tiling/patch { Patch }
import ./blocking { cut_into_runs }
import ./level { Level }
import ./puzzle { Puzzle }
import ./tuning { clues_for, random_answer, tune }

// More trials would leave fewer digits to give, and a longer wait for a large puzzle.
const tuning_trials = 800

// The same level and seed always give the same puzzle.
pub fn set_puzzle(level: Level, seed: Int) -> Puzzle {
  var rng = random.stream(seed, Int(level))
  loop {
    if try_to_set(level, edit rng) is some(puzzle) { return puzzle }
  }
}

fn try_to_set(level: Level, edit rng: Rng) -> Puzzle? {
  patch = try Patch.random(level.radius, edit rng)
  runs = try cut_into_runs(patch, level, edit rng)
  var answer = try random_answer(runs, patch.tiles.size, edit rng)
  tune(edit answer, runs, tuning_trials, edit rng)
  totals = clues_for(runs, answer, List.filled(answer.size, Entry(blank)))
  givens = needed_givens(totals, answer, level.rounds, edit rng)
  Puzzle.of(patch, clues_for(runs, answer, givens))
}

// Gives a digit wherever a solver with this much foresight gets stuck. A later one can make an
// earlier one needless, so each is then taken back if the puzzle can do without it.
fn needed_givens(totals: Clues, answer: [Entry], foresight: Int, edit rng: Rng) -> List<Entry> {
  var givens = copy totals.givens
  var reached = solve_with_foresight(totals, givens, foresight)
  while rng.choice(differences(reached, answer)) is some(tile) {
    givens[tile] = answer[tile]
    reached[tile] = answer[tile]
    reached = solve_with_foresight(totals, reached, foresight)
  }

  for tile in differences(givens, totals.givens) {
    givens[tile] = blank
    if solve_with_foresight(totals, copy givens, foresight) != answer {
      givens[tile] = answer[tile]
    }
  }

  givens
}

fn differences(a: [Entry], b: [Entry]) -> List<Int> {
  List.filled_by(a.size, tile => Int(tile)).filter(tile => a[tile] != b[tile])
}
