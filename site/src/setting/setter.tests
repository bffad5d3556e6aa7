import ../sums/clues { Stretch }
import ../sums/digits { Digit }
import ../tiling/patch { star }

// Counts solutions by trying digits in turn, which shares nothing with the setter's deduction.
fn count_solutions(clues: Clues, edit entries: List<Entry>, empty: [Int]) -> Int {
  tile = empty.first() else return 1
  var count = 0
  for digit in 1..=9 {
    entries[tile] = digit
    if clues.stretches_at(tile).all(at => could_be_met(clues, at, entries)) {
      count += count_solutions(clues, edit entries, empty[1..])
    }
  }

  entries[tile] = blank
  count
}

fn could_be_met(clues: Clues, at: Int, entries: [Entry]) -> Bool {
  stretch = clues.stretches[at]
  placed = stretch.pick(entries).filter(entry => entry != blank)
  (missing, room) = (stretch.total - placed.sum(), stretch.tiles.size - placed.size)
  Set.of(placed).size == placed.size and room <= missing <= 9 * room
}

test "a search of every filling finds exactly one solution" {
  puzzle = set_puzzle(:gentle, each(0..12))
  var entries = copy puzzle.clues.givens
  expect count_solutions(puzzle.clues, edit entries, differences(entries, puzzle.answer)) == 1
}

test "a level's foresight solves its puzzles, and every given digit is needed for that" {
  set_time_limit(120s)
  level = each(Level.gentle, Level.steady, Level.tricky, Level.knotty)
  puzzle = set_puzzle(level, 20270109)
  (clues, answer) = (puzzle.clues, puzzle.answer)
  expect solve_with_foresight(clues, clues.givens, level.rounds) == answer
  expect clues.givens.count(given => given != blank) * 5 < answer.size
  for tile, given in clues.givens {
    if given == blank { continue }
    var fewer = copy clues.givens
    fewer[tile] = blank
    expect solve_with_foresight(clues, fewer, level.rounds) != answer
  }
}

test "a stretch ends only at a blocked tile or the rim" {
  puzzle = set_puzzle(:steady, each(0..4))
  for ribbon in puzzle.patch.ribbons {
    for step in 1..ribbon.tiles.size {
      (a, b) = (ribbon.tiles[step - 1], ribbon.tiles[step])
      is_joined = puzzle.clues.stretches.any(it => it.tiles.has(a) and it.tiles.has(b))
      expect is_joined == (puzzle.answer[a] != blank and puzzle.answer[b] != blank)
    }
  }
}

test "a seed always gives the same puzzle, and the next seed another" {
  expect set_puzzle(:gentle, 5) == set_puzzle(:gentle, 5)
  expect set_puzzle(:gentle, 5).patch != set_puzzle(:gentle, 6).patch
}

test "clues with a wrong total, or too little to go on, make no puzzle" {
  puzzle = set_puzzle(:gentle, 1)
  (patch, clues) = (puzzle.patch, puzzle.clues)
  expect Puzzle.of(patch, clues) == puzzle

  var stretches = copy clues.stretches
  stretches[0].total += 1
  expect Puzzle.of(patch, Clues(clues.givens, stretches)) is none
  expect Puzzle.of(patch, Clues(clues.givens, clues.stretches[..3])) is none
}

test "a stretch that's out of order, or named for another family, makes no puzzle" {
  puzzle = set_puzzle(:gentle, 1)
  var stretches = copy puzzle.clues.stretches
  if each(true, false) { stretches[0].tiles.swap(1, 2) } else { stretches[0].family = :blue }
  expect Puzzle.of(puzzle.patch, Clues(puzzle.clues.givens, stretches)) is none
}

test "a stretch that stops between two open tiles makes no puzzle" {
  puzzle = set_puzzle(:gentle, 1)
  var stretches = copy puzzle.clues.stretches
  expect stretches[0] == Stretch { family: :rose, tiles: [3, 6, 4, 1, 2], total: 17 }
  stretches[0] = Stretch { family: :rose, tiles: [3, 6], total: 5 }
  stretches.push(Stretch { family: :rose, tiles: [4, 1, 2], total: 12 })
  expect Puzzle.of(puzzle.patch, Clues(puzzle.clues.givens, stretches)) is none
}

test "a tile whose two stretches are on the same ribbon makes no puzzle" {
  patch = Patch.of(star()) else panic("the star was refused")
  gold = Stretch { family: :gold, tiles: [0, 1], total: 3 }
  expect Puzzle.of(patch, Clues([1, 0, 0, 0, 0], [gold, gold])) is none
}
