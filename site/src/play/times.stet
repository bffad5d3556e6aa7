// The times that are saved between moves. They're kept apart from the shelf because a browser has
// no lock on its storage, so a tab that kept writing the shelf could wipe out another tab's move.
import json { Json }
import time
import ./puzzle_id { PuzzleId, PuzzleKey }
import ./shelf { Shelf, shelf_room }

// `is_blank` says that the time needs no game, because no work is known to be saved for its puzzle.
pub data Reading { id: PuzzleId, totals: List<Int>, spent: time.Milliseconds, is_blank: Bool }
Reading is Json

pub fn Reading.key(self) -> PuzzleKey { PuzzleKey { id: @id, totals: @totals } }

fn Reading.is_for(self, key: PuzzleKey) -> Bool { @id == key.id and @totals == key.totals }

fn Reading.is_on(self, shelf: Shelf) -> Bool {
  key = @key()
  shelf.games.any(game => game.is_for(key))
}

// The latest reading comes first.
pub data Times { readings: List<Reading> = [] }
pub Times is Json

fn Times.find(self, key: PuzzleKey) -> Duration? {
  @readings.first_where(it => it.is_for(key))?.spent
}

// A tab that's behind doesn't turn back what another has saved. Work on the screen may never be
// saved, so it doesn't stop a time from being a blank board's. Only `tied_to` does that.
pub fn Times.put(edit self, take reading: Reading) {
  spec noted = (old reading).key()
  claim any it in @readings { it.is_for(noted) and it.spent >= (old reading).spent }

  claim if (old self).find(noted) is some(before) {
    @find(noted) == max(before, (old reading).spent)
  }

  claim every other in old @readings { other.is_for(noted) or @readings.has(other) }

  key = reading.key()
  spent = max(reading.spent, @find(key) else 0s)
  is_blank = reading.is_blank or @readings.any(it => it.is_for(key) and it.is_blank)
  @readings.retain(it => not it.is_for(key))
  @readings.insert(0, Reading { ..reading, spent, is_blank })
}

// A time is forgotten with its game. A blank board may have no game, so the latest of those stay.
fn Times.kept_with(self, shelf: Shelf) -> Times {
  claim every it in @readings { not it.is_on(shelf) or result.readings.has(it) }
  claim every it in result.readings { @readings.has(it) and (it.is_blank or it.is_on(shelf)) }
  claim result.readings.size <= @readings.size
  claim if @readings.size <= 50 {
    every it in @readings { not it.is_blank or result.readings.has(it) }
  }

  var blanks = @readings.filter(it => it.is_blank and not it.is_on(shelf))
  blanks.truncate(shelf_room)
  Times { readings: @readings.filter(it => it.is_on(shelf)) + blanks }
}

// Once its game is on the shelf with some work, a time is no longer a blank board's.
fn Reading.tied_to(self, shelf: Shelf) -> Reading {
  Reading { ..self, is_blank: shelf.find(@key())?.sheet.is_blank() else @is_blank }
}

// Whether a page that opens beside this shelf finds that puzzle's time, or a later one.
spec fn Times.keeps(self, wanted: Reading, shelf: Shelf) -> Bool {
  (any it in @readings { it.is_for(wanted.key()) and (it.is_blank or it.is_on(shelf)) })
    and every it in @readings { not it.is_for(wanted.key()) or it.spent >= wanted.spent }
}

// `shelf` is the one that's saved, since a held game may be gone after a reload.
pub fn Times.laid_over(self, saved: Times, shelf: Shelf) -> Times {
  // Nothing that this tab has noted costs a puzzle the time that's saved for it. Only one that has
  // no game can lose that, and only among more than 50.
  claim every it in saved.readings {
    has_room = saved.readings.size + @readings.size <= 50
    if saved.keeps(it, shelf) and (it.is_on(shelf) or has_room) { result.keeps(it, shelf) }
  }

  var times = saved.kept_with(shelf)

  for at, reading in reverse @readings {
    invariant times.readings.size <= saved.readings.size + @readings.size - at
    invariant every it in saved.readings {
      if saved.keeps(it, shelf) and (it.is_on(shelf) or saved.readings.size <= 50) {
        times.keeps(it, shelf)
      }
    }

    times.put(reading)
  }

  Times { readings: times.kept_with(shelf).readings.map(it => it.tied_to(shelf)) }
}

// A solved game has just the time that it was solved in, whatever another tab has counted since.
pub fn Times.spent_on(self, key: PuzzleKey, shelf: Shelf) -> Duration? {
  claim if shelf.find(key) is some(game) {
    if game.is_solved {
      result == game.spent
    } else {
      result is some(spent) and spent >= (game.spent else 0s) and spent >= (@find(key) else 0s)
    }
  }

  latest = @find(key)
  game = shelf.find(key) else return latest
  if game.is_solved { game.spent } else { max(game.spent else 0s, latest else 0s) }
}
