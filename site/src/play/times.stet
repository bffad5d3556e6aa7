// How a puzzle's time is saved, and which one counts. It's in two places:
//
// - `SavedGame.spent` is the time at the game's last move, and is saved with it on the shelf.
// - A `Reading` is the time since, and is saved between moves. Readings are kept off the shelf
//   because a browser has no lock on its storage, so a tab that kept writing the shelf could wipe
//   out another tab's move.
//
// `Times.spent_on` chooses between them. A solved game has its own time, an unfinished one has the
// later of the two, and a puzzle with no game has its reading.
//
// A reading is dropped when its game isn't on the saved shelf, unless it `needs_no_game`. A game
// that's only held in this tab can't rely on one, so the backlog keeps its `spent` up to date.
import json { Json }
import time
import ./puzzle_id { PuzzleId, PuzzleKey }
import ./sheet { Sheet }
import ./shelf { Shelf, shelf_room }

// A time `needs_no_game` from when it's counted on a blank board (`Reading.new`) until the saved
// shelf has work for its puzzle (`checked_against`). Work that's only on the screen doesn't end
// that (`Times.put`), since it may never be saved.
pub data Reading { id: PuzzleId, totals: List<Int>, spent: time.Milliseconds, needs_no_game: Bool }
Reading is Json { needs_no_game as "is_blank" }

pub fn Reading.new(key: PuzzleKey, spent: Duration, sheet: Sheet) -> Reading {
  Reading { id: key.id, totals: key.totals, spent, needs_no_game: sheet.is_blank() }
}

fn Reading.checked_against(self, shelf: Shelf) -> Reading {
  Reading { ..self, needs_no_game: shelf.find(@key())?.sheet.is_blank() else @needs_no_game }
}

pub fn Reading.key(self) -> PuzzleKey { PuzzleKey { id: @id, totals: @totals } }

fn Reading.is_for(self, key: PuzzleKey) -> Bool { @id == key.id and @totals == key.totals }

fn Reading.has_game_on(self, shelf: Shelf) -> Bool {
  key = @key()
  shelf.games.any(game => game.is_for(key))
}

// The latest reading comes first.
pub data Times { readings: List<Reading> = [] }
pub Times is Json

fn Times.find(self, key: PuzzleKey) -> Duration? {
  @readings.first_where(it => it.is_for(key))?.spent
}

// A tab that's behind doesn't turn back what another has saved.
pub fn Times.put(edit self, take reading: Reading) {
  spec noted = (old reading).key()
  claim any it in @readings { it.is_for(noted) and it.spent >= (old reading).spent }

  claim if (old self).find(noted) is some(before) {
    @find(noted) == max(before, (old reading).spent)
  }

  claim every other in old @readings { other.is_for(noted) or @readings.has(other) }

  key = reading.key()
  spent = max(reading.spent, @find(key) else 0s)
  needs_no_game = reading.needs_no_game or @readings.any(it => it.is_for(key) and it.needs_no_game)
  @readings.retain(it => not it.is_for(key))
  @readings.insert(0, Reading { ..reading, spent, needs_no_game })
}

// A time is forgotten with its game. A blank board may have no game, so the latest of those stay.
fn Times.kept_with(self, shelf: Shelf) -> Times {
  claim every it in @readings { not it.has_game_on(shelf) or result.readings.has(it) }
  claim every it in result.readings {
    @readings.has(it) and (it.needs_no_game or it.has_game_on(shelf))
  }

  claim result.readings.size <= @readings.size
  claim if @readings.size <= 50 {
    every it in @readings { not it.needs_no_game or result.readings.has(it) }
  }

  var blanks = @readings.filter(it => it.needs_no_game and not it.has_game_on(shelf))
  blanks.truncate(shelf_room)
  Times { readings: @readings.filter(it => it.has_game_on(shelf)) + blanks }
}

// Whether a page that opens beside this shelf finds that puzzle's time, or a later one.
spec fn Times.keeps(self, wanted: Reading, shelf: Shelf) -> Bool {
  (any it in @readings {
    it.is_for(wanted.key()) and (it.needs_no_game or it.has_game_on(shelf))
  }) and every it in @readings { not it.is_for(wanted.key()) or it.spent >= wanted.spent }
}

// The times as they're to be saved. `shelf` is the one that's saved, since a held game may be gone
// after a reload.
pub fn Times.laid_over(self, saved: Times, shelf: Shelf) -> Times {
  // Nothing that this tab has noted costs a puzzle the time that's saved for it. Only one that has
  // no game can lose that, and only among more than 50.
  claim every it in saved.readings {
    has_room = saved.readings.size + @readings.size <= 50
    if saved.keeps(it, shelf) and (it.has_game_on(shelf) or has_room) { result.keeps(it, shelf) }
  }

  var times = saved.kept_with(shelf)

  for at, reading in reverse @readings {
    invariant times.readings.size <= saved.readings.size + @readings.size - at
    invariant every it in saved.readings {
      if saved.keeps(it, shelf) and (it.has_game_on(shelf) or saved.readings.size <= 50) {
        times.keeps(it, shelf)
      }
    }

    times.put(reading)
  }

  Times { readings: times.kept_with(shelf).readings.map(it => it.checked_against(shelf)) }
}

// A solved game has just the time that it was solved in, whatever another tab has counted since.
pub fn Times.spent_on(self, key: PuzzleKey, shelf: Shelf) -> Duration? {
  claim if shelf.find(key) is some(game) {
    if game.is_solved {
      result == game.spent
    } else {
      result is some(spent) and spent >= (game.spent else 0s) and spent >= (@find(key) else 0s)
    }
  }

  latest = @find(key)
  game = shelf.find(key) else return latest
  if game.is_solved { game.spent } else { max(game.spent else 0s, latest else 0s) }
}
