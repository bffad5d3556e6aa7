// Work of the player's that disagrees with the answer.
import ../setting/puzzle { Puzzle }
import ../sums/combinations { combination_of, set_of }
import ../sums/digits { blank, no_digits }
import ../sums/strikes { spares }
import ./hints { admits }
import ./sheet { Sheet }

pub type Slip = digit(tile: Int) | notes(tile: Int) | strike(stretch: Int)

pub fn Slip.is_on(self, sheet: Sheet, puzzle: Puzzle) -> Bool {
  match self {
    :digit(tile) => {
      digit = sheet.at(tile).digit
      puzzle.is_writable(tile) and digit != blank and digit != puzzle.answer[tile]
    }
    :notes(tile) => {
      mark = sheet.at(tile)
      puzzle.is_writable(tile)
        and mark.digit == blank
        and mark.notes != no_digits
        and not mark.notes.has(puzzle.answer[tile])
    }
    :strike(at) => {
      sheet.strikes.at(at).has(combination_of(puzzle.clues.stretches[at].pick(puzzle.answer)))
    }
  }
}

// Each empty tile's notes, if it has any, include its true digit.
pub spec fn has_right_notes(sheet: Sheet, puzzle: Puzzle) -> Bool {
  every tile, digit in puzzle.answer {
    if puzzle.is_writable(tile) and sheet.at(tile).digit == blank {
      admits(sheet.at(tile).notes, digit)
    }
  }
}

pub spec fn is_right(sheet: Sheet, puzzle: Puzzle) -> Bool {
  sheet.has_right_digits(puzzle)
    and has_right_notes(sheet, puzzle)
    and spares(sheet.strikes, puzzle.answer, puzzle.clues)
}

// The slip is really there, and none of an earlier kind is.
pub spec fn comes_first(slip: Slip, sheet: Sheet, puzzle: Puzzle) -> Bool {
  answer = puzzle.answer
  match slip {
    :digit(tile) => {
      0 <= tile < answer.size
        and puzzle.is_writable(tile)
        and sheet.at(tile).digit != blank
        and sheet.at(tile).digit != answer[tile]
    }
    :notes(tile) => {
      sheet.has_right_digits(puzzle)
        and 0 <= tile < answer.size
        and puzzle.is_writable(tile)
        and sheet.at(tile).digit == blank
        and not admits(sheet.at(tile).notes, answer[tile])
    }
    :strike(at) => {
      sheet.has_right_digits(puzzle)
        and has_right_notes(sheet, puzzle)
        and 0 <= at < puzzle.clues.stretches.size
        and sheet.strikes.at(at).has(set_of(puzzle.clues.stretches[at].tiles.map(it => answer[it])))
    }
  }
}

pub fn first_slip(sheet: Sheet, puzzle: Puzzle) -> Slip? {
  claim (result is none) == is_right(sheet, puzzle)
  claim if result is some(slip) { comes_first(slip, sheet, puzzle) }

  for tile in 0..puzzle.answer.size {
    invariant every done in 0..tile { not Slip.digit(done).is_on(sheet, puzzle) }

    if Slip.digit(tile).is_on(sheet, puzzle) { return :digit(tile) }
  }

  for tile in 0..puzzle.answer.size {
    invariant every done in 0..tile { not Slip.notes(done).is_on(sheet, puzzle) }

    if Slip.notes(tile).is_on(sheet, puzzle) { return :notes(tile) }
  }

  for at in 0..puzzle.clues.stretches.size {
    invariant every done in 0..at {
      not sheet.strikes.at(done)
        .has(set_of(puzzle.clues.stretches[done].tiles.map(it => puzzle.answer[it])))
    }

    if Slip.strike(at).is_on(sheet, puzzle) { return :strike(at) }
  }

  none
}
