// What the player has written. It's kept apart from the puzzle, so that it can be saved and undone.
import json { Json }
import ../setting/puzzle { Puzzle }
import ../sums/clues { are_peers }
import ../sums/digits { Digit, Digits, Entry, blank, no_digits }
import ../sums/strikes { Strikes, no_strikes, spares }
import ./hints { notes_for }

// The notes are pencil marks, which show while the tile has no digit.
pub data Mark { digit: Entry = blank, notes: Digits = no_digits }
pub Mark is Json

pub data Sheet { marks: Map<Int, Mark> = Map(), strikes: Strikes = no_strikes }
pub Sheet is Json

pub type Move = write(Digit) | pencil(Digit) | erase

pub fn Sheet.at(self, tile: Int) -> Mark { @marks.get(tile) else Mark {} }

pub fn Sheet.is_blank(self) -> Bool {
  // A note or a strike is work, as much as a digit is.
  claim if result {
    every number: Int { @at(number) == (Mark {}) and @strikes.at(number).is_empty() }
  }

  @marks.is_empty() and @strikes.is_empty()
}

// The digit that shows on each tile. Whatever a sheet holds, even one that was saved by hand, it
// can't change a given digit or fill a blocked tile.
pub fn Sheet.entries(self, puzzle: Puzzle) -> List<Entry> {
  claim result.size == puzzle.answer.size
  claim every tile, entry in result {
    given = puzzle.clues.givens[tile]
    if given != blank {
      entry == given
    } else if puzzle.answer[tile] == blank {
      entry == blank
    } else {
      entry == @at(tile).digit
    }
  }

  List.filled_by(puzzle.answer.size, tile => {
    if puzzle.is_writable(tile) { @at(tile).digit } else { puzzle.clues.givens[tile] }
  })
}

// The notes that count, which are those on the empty tiles that are the player's to fill.
pub fn Sheet.notes(self, puzzle: Puzzle) -> List<Digits> {
  claim result.size == puzzle.answer.size
  claim every tile, notes in result {
    is_players = puzzle.answer[tile] != blank and puzzle.clues.givens[tile] == blank
    notes == if is_players and @at(tile).digit == blank { @at(tile).notes } else { no_digits }
  }

  List.filled_by(puzzle.answer.size, tile => {
    if puzzle.is_writable(tile) and @at(tile).digit == blank { @at(tile).notes } else { no_digits }
  })
}

// How many of the tiles that are the player's to fill have a digit, right or wrong.
pub fn percent_full(entries: [Entry], puzzle: Puzzle) -> Int {
  writable = puzzle.open_tiles().filter(tile => puzzle.is_writable(tile))
  100 * writable.count(tile => entries[tile] != blank) / max(writable.size, 1)
}

pub fn Sheet.make(edit self, move: Move, tile: Int, puzzle: Puzzle) {
  require 0 <= tile < puzzle.answer.size
  spec is_players = puzzle.answer[tile] != blank and puzzle.clues.givens[tile] == blank
  claim if is_players and move is :write(digit) { @at(tile).digit == digit }

  // Making a note never changes or removes a digit. On a filled tile it does nothing at all, and on
  // an empty one it puts just that note in or takes it out.
  claim if move is :pencil(_) { @at(tile).digit == (old self).at(tile).digit }
  claim if move is :pencil(_) and (old self).at(tile).digit != blank { identical(self, old self) }
  claim if is_players and move is :pencil(digit) and (old self).at(tile).digit == blank {
    every note: Digit {
      @at(tile).notes.has(note) == ((old self).at(tile).notes.has(note) != (note == digit))
    }
  }

  // A move changes no strike, and no other tile's digit.
  claim identical(@strikes, old @strikes)
  claim every other: Int {
    other == tile or @at(other).digit == (old self).at(other).digit
  }

  // A written digit leaves the notes in its two stretches, and no other tile's note ever changes.
  claim every other in 0..puzzle.answer.size {
    every note: Digit {
      is_rubbed_out = is_players and move == :write(note) and are_peers(tile, other, puzzle.clues)
      other == tile
        or @at(other).notes.has(note)
          == ((old self).at(other).notes.has(note) and not is_rubbed_out)
    }
  }

  if not puzzle.is_writable(tile) { return }
  mark = copy @at(tile)
  match move {
    :write(digit) => {
      @set(tile, Mark { ..mark, digit })
      @rub_out_note(digit, tile, puzzle)
    }
    :pencil(_) if mark.digit != blank => {}
    :pencil(digit) if mark.notes.has(digit) => {
      @set(tile, Mark { notes: mark.notes.without(digit) })
    }
    :pencil(digit) => @set(tile, Mark { notes: mark.notes.including(digit) })
    :erase if mark.digit != blank => @set(tile, Mark { notes: mark.notes })
    :erase => @set(tile, Mark {})
  }
}

// Gives notes to each empty tile that has none.
pub fn Sheet.fill_notes(edit self, puzzle: Puzzle) {
  // It changes no strike, no digit, and no tile that has a digit or notes already.
  claim identical(@strikes, old @strikes)
  claim every tile: Int {
    was = (old self).at(tile)
    @at(tile).digit == was.digit and (was == (Mark {}) or @at(tile) == was)
  }

  // A bare tile gets just what the digits and strikes leave for it.
  claim every tile in 0..puzzle.answer.size {
    if puzzle.is_writable(tile) and (old self).at(tile) == (Mark {}) {
      if (old self).entries(puzzle) returns shown {
        if notes_for(tile, puzzle.clues, shown, old @strikes) returns notes {
          @at(tile).notes == notes
        }
      }
    }
  }

  // While the digits and strikes are right, each bare tile gets its true digit among its notes.
  claim if (old self).has_right_digits(puzzle)
      and spares(old @strikes, puzzle.answer, puzzle.clues) {
    every tile, digit in puzzle.answer {
      if puzzle.is_writable(tile) and (old self).at(tile) == (Mark {}) {
        @at(tile).notes.has(digit)
      }
    }
  }

  entries = @entries(puzzle)
  for tile in 0..entries.size {
    invariant identical(@strikes, old @strikes) and every other: Int {
      was = (old self).at(other)
      if 0 <= other < tile and puzzle.is_writable(other) and was == (Mark {}) {
        @at(other).digit == blank
          and if notes_for(other, puzzle.clues, entries, old @strikes) returns notes {
            @at(other).notes == notes
          }
      } else {
        @at(other) == was
      }
    }

    if puzzle.is_writable(tile) and @at(tile) == (Mark {}) {
      @set(tile, Mark { notes: notes_for(tile, puzzle.clues, entries, @strikes) })
    }
  }
}

pub spec fn Sheet.has_right_digits(self, puzzle: Puzzle) -> Bool {
  every tile, digit in puzzle.answer {
    if puzzle.is_writable(tile) { @at(tile).digit == blank or @at(tile).digit == digit }
  }
}

// A digit can't go anywhere else in its two stretches, so it leaves the notes there.
fn Sheet.rub_out_note(edit self, digit: Digit, tile: Int, puzzle: Puzzle) {
  peers = puzzle.clues.peers_of(tile)
  for done, other in peers {
    invariant every number: Int {
      was = (old self).at(number)
      @at(number)
        == if peers[..done].has(number) {
          Mark { ..was, notes: was.notes.without(digit) }
        } else {
          was
        }
    }

    mark = copy @at(other)
    @set(other, Mark { ..mark, notes: mark.notes.without(digit) })
  }
}

// Empty marks aren't kept, so two sheets that look the same are equal.
fn Sheet.set(edit self, tile: Int, mark: Mark) {
  claim every other: Int {
    @at(other) == if other == tile { mark } else { (old self).at(other) }
  }

  if mark == (Mark {}) { _ = @marks.swap_remove(tile) } else { @marks[tile] = mark }
}
