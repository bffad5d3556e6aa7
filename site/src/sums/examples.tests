// What the tests of the rules share.
import ./clues { Clues, Stretch }
import ./digits { Digits, Entry }

// Four tiles in two rows and two columns.
pub fn square(rows: (Int, Int), columns: (Int, Int), givens: [Entry; 4] = [0, 0, 0, 0]) -> Clues {
  Clues(givens, [
    Stretch { family: :rose, tiles: [0, 1], total: rows.0 },
    Stretch { family: :rose, tiles: [2, 3], total: rows.1 },
    Stretch { family: :gold, tiles: [0, 2], total: columns.0 },
    Stretch { family: :gold, tiles: [1, 3], total: columns.1 },
  ])
}

// Each set's digits run together, as in "127".
pub fn spelled(sets: [Digits]) -> List<Text> {
  sets.map(set => set.list().map(digit => "{digit}").join(""))
}
