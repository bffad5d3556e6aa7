import ../sums/examples { spelled, square }

test "a stretch breaks as soon as its total is out of reach, or a digit repeats" {
  stretch = Stretch { family: :rose, tiles: [0, 1, 2], total: 10 }
  expect standing_of(stretch, [0, 0, 0]) == :open
  expect standing_of(stretch, [7, 0, 0]) == :open
  expect standing_of(stretch, [8, 0, 0]) == :broken
  expect standing_of(stretch, [4, 0, 2]) == :broken
  expect standing_of(stretch, [3, 3, 4]) == :broken
  expect standing_of(stretch, [1, 2, 6]) == :broken
  expect standing_of(stretch, [1, 3, 6]) == :met
}

test "both tiles of a repeat are marked, but not the same digit in another stretch" {
  clues = square((10, 10), (8, 12))
  expect [0, 1, 2, 3].map(tile => is_repeated(tile, clues, [5, 0, 5, 0]))
    == [true, false, true, false]
  expect not is_repeated(0, clues, [5, 0, 0, 5])
}

test "a combination goes when it lacks a placed digit, or needs one that a crossing stretch has" {
  clues = square((10, 10), (8, 12))
  expect spelled(combinations_left(0, clues, [0, 0, 0, 0])) == ["19", "28", "37", "46"]
  expect spelled(combinations_left(0, clues, [0, 3, 0, 0])) == ["37"]
  expect spelled(combinations_left(0, clues, [0, 0, 9, 9])) == ["28", "37", "46"]
  expect combinations_left(0, clues, [0, 3, 7, 0]).is_empty()
}

test "notes fade a combination that could only be laid out against a crossing stretch" {
  clues = square((10, 10), (8, 12))
  notes = [Digits.of([1, 2, 9]), Digits.of([1, 7, 8]), no_digits, no_digits]
  expect spelled(combinations_noted(0, clues, [0, 0, 0, 0], notes)) == ["19", "28"]

  // With a 9 below tile 0, 19 is still listed, but only the other way round.
  expect spelled(combinations_left(0, clues, [0, 0, 9, 0])) == ["19", "28", "37", "46"]
  expect spelled(combinations_noted(0, clues, [0, 0, 9, 0], notes)) == ["28"]
}
