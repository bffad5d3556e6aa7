import ../setting/setter { set_puzzle }

// playing.tests lists this puzzle's stretches. Tile 8 shares one with 1 and with 10, but not
// with 2.
fn sample_puzzle() -> Puzzle { set_puzzle(:gentle, 1) }

type TileNumber = Int where 0 <= it < 36

test "a digit covers the notes, and erasing takes the digit first and the notes next" {
  sample = sample_puzzle()
  var sheet = Sheet {}
  for move in [Move.pencil(1), :pencil(3), :pencil(5), :pencil(5), :write(4)] {
    sheet.make(move, 8, sample)
  }

  expect sheet.at(8) == Mark { digit: 4, notes: Digits.of([1, 3]) }
  sheet.make(:erase, 8, sample)
  expect sheet.at(8) == Mark { notes: Digits.of([1, 3]) }
  sheet.make(:erase, 8, sample)
  expect sheet == Sheet {}
}

test "a digit leaves the notes of its own two stretches, and no others" {
  sample = sample_puzzle()
  var sheet = Sheet {}
  for tile in [1, 10, 2] { sheet.make(:pencil(3), tile, sample) }
  sheet.make(:write(3), 8, sample)
  expect [1, 10, 2].map(tile => sheet.at(tile).notes.has(3)) == [false, false, true]
}

test "no move marks a given or a blocked tile" (moves: List<(Move, TileNumber)>) {
  set_time_limit(120s)
  sample = sample_puzzle()
  var sheet = Sheet {}
  for (move, tile) in moves { sheet.make(move, tile, sample) }
  for tile in [4, 5, 13, 25, 32, 33] { expect not sheet.marks.has(tile) }
  expect json.try_decode<Sheet>(json.encode(sheet)) == sheet
}

test "filling marks no given or blocked tile, and leaves a bare tile out of the sheet" {
  var sheet = Sheet {}
  sheet.strikes.toggle(4, Digits.of([1, 2]))
  sheet.fill_notes(sample_puzzle())
  expect sheet.marks.size == 23 and [1, 8, 4, 5].all(tile => not sheet.marks.has(tile))
}
