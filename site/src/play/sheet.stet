// What the player has written. It's kept apart from the puzzle, so that it can be saved and undone.
import json { Json }
import ../setting/puzzle { Puzzle }
import ../sums/digits { Digit, Digits, Entry, blank, no_digits }

// The notes are pencil marks, which show while the tile has no digit.
pub data Mark { digit: Entry = blank, notes: Digits = no_digits }
pub Mark is Json

pub data Sheet { marks: Map<Int, Mark> = Map() }
pub Sheet is Json

pub type Move = write(Digit) | pencil(Digit) | erase

pub fn Sheet.at(self, tile: Int) -> Mark { @marks.get(tile) else Mark {} }

// The digit that shows on each tile. Whatever a sheet holds, even one that was saved by hand, it
// can't change a given digit or fill a blocked tile.
pub fn Sheet.entries(self, puzzle: Puzzle) -> List<Entry> {
  claim result.size == puzzle.answer.size
  claim every tile, entry in result {
    given = puzzle.clues.givens[tile]
    if given != blank {
      entry == given
    } else if puzzle.answer[tile] == blank {
      entry == blank
    } else {
      entry == @at(tile).digit
    }
  }

  List.filled_by(puzzle.answer.size, tile => {
    if puzzle.is_writable(tile) { @at(tile).digit } else { puzzle.clues.givens[tile] }
  })
}

// How many of the tiles that are the player's to fill have a digit, right or wrong.
pub fn percent_full(entries: [Entry], puzzle: Puzzle) -> Int {
  writable = puzzle.open_tiles().filter(tile => puzzle.is_writable(tile))
  100 * writable.count(tile => entries[tile] != blank) / max(writable.size, 1)
}

pub fn Sheet.make(edit self, move: Move, tile: Int, puzzle: Puzzle) {
  if not puzzle.is_writable(tile) { return }
  mark = copy @at(tile)
  match move {
    :write(digit) => {
      @set(tile, Mark { ..mark, digit })
      @rub_out_note(digit, tile, puzzle)
    }
    :pencil(digit) if mark.digit == blank and mark.notes.has(digit) => {
      @set(tile, Mark { notes: mark.notes.without(digit) })
    }
    :pencil(digit) => @set(tile, Mark { notes: mark.notes.including(digit) })
    :erase if mark.digit != blank => @set(tile, Mark { notes: mark.notes })
    :erase => @set(tile, Mark {})
  }
}

// A digit can't go anywhere else in its two stretches, so it leaves the notes there.
fn Sheet.rub_out_note(edit self, digit: Digit, tile: Int, puzzle: Puzzle) {
  for other in puzzle.clues.peers_of(tile) {
    mark = copy @at(other)
    @set(other, Mark { ..mark, notes: mark.notes.without(digit) })
  }
}

// Empty marks aren't kept, so two sheets that look the same are equal.
fn Sheet.set(edit self, tile: Int, mark: Mark) {
  if mark == (Mark {}) { _ = @marks.swap_remove(tile) } else { @marks[tile] = mark }
}
