import ./examples { square }

test "a tile whose two stretches share one digit is found in a single round" {
  clues = square((3, 7), (4, 6))
  expect solve_with_foresight(clues, clues.givens, 1) == [1, 2, 3, 4]
}

test "a puzzle that needs pencil marks takes more rounds" {
  // Every tile starts with two options or more. Once the first column is known to hold only 1 and
  // 2, the top row needs a 4 or a 5 beside it, and the second column can't have a 4.
  clues = square((6, 5), (3, 8))
  expect solve_with_foresight(clues, clues.givens, 1) == [0, 0, 0, 0]
  expect solve_with_foresight(clues, clues.givens, 2) == [1, 5, 2, 3]
}
