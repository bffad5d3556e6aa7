import ./examples { square }

test "a solution fills every stretch to its exact total" {
  clues = square((3, 7), (4, 6))
  expect clues.are_solved_by([1, 2, 3, 4])
  expect not clues.are_solved_by([1, 2, 3, 5])
  expect not clues.are_solved_by([2, 1, 3, 4])
  expect not clues.are_solved_by([1, 2, 3])
}

test "the right totals aren't enough if a digit repeats, a tile is blank or a given is changed" {
  expect not square((3, 7), (4, 6)).are_solved_by([2, 1, 2, 5])
  expect not square((3, 7), (4, 6)).are_solved_by([3, 0, 1, 6])
  expect square((10, 10), (8, 12)).are_solved_by([1, 9, 7, 3])
  expect not square((10, 10), (8, 12), givens: [2, 0, 0, 0]).are_solved_by([1, 9, 7, 3])
}
