// Holds each level to its difficulty. The limits are written out here, and the solving is done by a
// model, so that a slip in the table of levels or in the setter's own solver can't move both.
import ../sums/by_hand { solve_by_hand }
import ../sums/digits { blank }
import ./puzzle { Puzzle }
import ./setter { set_puzzle }

data Promise { tiles: Int, longest: Int, rounds: Int }

table promise_of(level: Level) -> Promise {
  :gentle => Promise { tiles: 40, longest: 5, rounds: 1 }
  :steady => Promise { tiles: 65, longest: 6, rounds: 2 }
  :tricky => Promise { tiles: 95, longest: 7, rounds: 3 }
  :knotty => Promise { tiles: 125, longest: 9, rounds: 4 }
}

fn is_solved_within(rounds: Int, puzzle: Puzzle) -> Bool {
  solve_by_hand(puzzle.clues, puzzle.clues.givens, rounds) == puzzle.answer
}

test "no puzzle is harder than its level, or has a given digit that it could do without" {
  set_time_limit(120s)
  level = each(Level.all)
  (puzzle, rounds) = (set_puzzle(level, each(0, 100) + each(1..=8)), promise_of(level).rounds)
  expect is_solved_within(rounds, puzzle)
  for tile, given in puzzle.clues.givens {
    if given == blank { continue }
    var fewer = copy puzzle.clues.givens
    fewer[tile] = blank
    expect solve_by_hand(puzzle.clues, fewer, rounds) != puzzle.answer
  }
}

// The setter puts no floor under a single puzzle, so this is asked of a sample as a whole.
test "most of a level's puzzles are too hard for the level below, and they have its size" {
  set_time_limit(120s)
  level = each(Level.all)
  promise = promise_of(level)
  puzzles = List.filled_by(10, at => set_puzzle(level, at + 1))
  expect puzzles.count(puzzle => not is_solved_within(promise.rounds - 1, puzzle)) > 5
  expect puzzles.all(puzzle => (puzzle.answer.size - promise.tiles).abs() <= 7)
  expect puzzles.flat_map(it => it.clues.stretches.map(stretch => stretch.tiles.size)).max()
    == promise.longest
  expect puzzles.sum(puzzle => puzzle.clues.givens.count(given => given != blank)) <= 10 * 6
}
