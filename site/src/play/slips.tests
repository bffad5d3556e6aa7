import ../setting/setter { set_puzzle }
import ../sums/digits { Digits }
import ./sheet { Mark }

// playing.tests lists this puzzle's stretches and its answer.
test "a wrong digit comes before wrong notes, and those before a wrong strike" {
  sample = set_puzzle(:gentle, 1)
  var sheet = Sheet {}
  sheet.strikes.toggle(0, Digits.of([1, 2, 3, 5, 6]))
  expect first_slip(sheet, sample) == some(:strike(0))
  sheet.make(:pencil(5), 9, sample)
  expect first_slip(sheet, sample) == some(:notes(9))
  sheet.make(:write(1), 35, sample)
  expect first_slip(sheet, sample) == some(:digit(35))
}

test "notes under a digit, or saved for a given or a blocked tile, are no slip" {
  notes = Digits.of([7])
  var sheet = Sheet {}
  sheet.marks[8] = Mark { digit: 2, notes }
  for tile in [4, 5, -1, 36] { sheet.marks[tile] = Mark { notes } }

  // Nor is a strike of another stretch's true combination, or one for no stretch at all.
  for stretch in [5, -1, 21] { sheet.strikes.toggle(stretch, Digits.of([3, 8])) }
  expect first_slip(sheet, set_puzzle(:gentle, 1)) is none
}
