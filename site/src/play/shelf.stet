// The puzzles that someone has worked on, as they're saved in the browser.
import json { Json }
import time
import ./puzzle_id { PuzzleId, PuzzleKey }
import ./sheet { Mark, Sheet }

pub const shelf_room = 50

// `id` and `totals` are its key, which is saved as two fields.
pub data SavedGame {
  id: PuzzleId,
  totals: List<Int>,
  sheet: Sheet = Sheet {},
  percent_full: Int = 0,
  is_solved: Bool = false,
  spent: time.Milliseconds? = none,  // As of the last move. An older page saved none.
}

SavedGame is Json

pub fn SavedGame.key(self) -> PuzzleKey { PuzzleKey { id: @id, totals: @totals } }

pub fn SavedGame.is_for(self, key: PuzzleKey) -> Bool { @id == key.id and @totals == key.totals }

fn SavedGame.is_blank(self) -> Bool { @sheet.is_blank() }

fn SavedGame.is_unfinished(self) -> Bool { not @is_solved and not @is_blank() }

// The game that was changed last comes first.
pub data Shelf { games: List<SavedGame> = [] }
pub Shelf is Json

pub fn Shelf.find(self, key: PuzzleKey) -> SavedGame? {
  @games.first_where(game => game.is_for(key))
}

// When the shelf is full, the oldest blank game goes, or else the oldest solved one, or failing
// that the oldest of all. A blank game is only kept where there's room. It tells another tab on the
// same puzzle that the board was cleared.
pub fn Shelf.put(edit self, take game: SavedGame) {
  spec others = (old @games).filter(other => other.id != (old game).id)
  spec is_left_off = (old game).is_blank() and others.size >= 50
  claim if is_left_off {
    identical(@games, others)
  } else {
    @games.size > 0 and identical(@games[0], old game)
  }

  claim if old @games.size <= 50 { @games.size <= 50 }
  claim if others.size < 50 { identical(@games[1..], others) }
  claim if others.size >= 50 and not is_left_off {
    any lost in 0..others.size {
      identical(@games[1..], others[..lost] + others[lost + 1..]) and goes_first(lost, others)
    }
  }

  // No unfinished game is forgotten while a solved one could go in its place.
  claim if others.any(other => other.is_solved) {
    every other in others { not other.is_unfinished() or @games.has(other) }
  }

  // Nothing that was written is forgotten for the sake of a blank board.
  claim if (old game).is_blank() or others.any(other => other.is_blank()) {
    every other in others { other.is_blank() or @games.has(other) }
  }

  @games.retain(other => other.id != game.id)
  if @games.size >= shelf_room {
    if game.is_blank() { return }
    lost = @games.find_last_where(other => other.is_blank())
      else @games.find_last_where(other => other.is_solved)
      else @games.size - 1
    _ = @games.remove(lost)
  }

  @games.insert(0, game)
}

spec fn goes_first(lost: Int, games: [SavedGame]) -> Bool {
  require 0 <= lost < games.size

  if games.any(game => game.is_blank()) {
    games[lost].is_blank() and every later in lost + 1..games.size { not games[later].is_blank() }
  } else {
    (games[lost].is_solved or lost == games.size - 1)
      and every later in lost + 1..games.size { not games[later].is_solved }
  }
}

pub fn Shelf.unfinished(self) -> List<SavedGame> { @games.filter(game => game.is_unfinished()) }

test "a full shelf forgets a solved game before an unfinished one" {
  var games = Shelf {}
  for number in 1..=shelf_room + 2 {
    games.put(SavedGame {
      id: PuzzleId { level: :gentle, number },
      totals: [],
      sheet: Sheet { marks: Map.of([8], tile => (tile, Mark { digit: 1 })) },
      is_solved: number == 9,
    })
  }

  numbers = games.games.map(game => Int(game.id.number))
  expect numbers.size == shelf_room and numbers[0] == shelf_room + 2
  expect numbers[shelf_room - 8..] == [10, 8, 7, 6, 5, 4, 3, 2]
}

test "digits that were saved for other totals aren't used" {
  id = PuzzleId { level: :gentle, number: 1 }
  games = Shelf { games: [SavedGame { id, totals: [3, 4], percent_full: 50 }] }
  expect games.find(PuzzleKey { id, totals: [3, 4] })?.percent_full == 50
  expect games.find(PuzzleKey { id, totals: [3, 5] }) is none
}
