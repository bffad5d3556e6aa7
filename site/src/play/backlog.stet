// The games that this tab has changed and the browser hasn't saved.
import ./sheet { Sheet }
import ./shelf { SavedGame, Shelf }
import ./times { Reading }

// `began_as` is what was saved for the puzzle when this tab's changes began.
data Held { game: SavedGame, began_as: Sheet }

fn saved_sheet(game: SavedGame, saved: Shelf) -> Sheet {
  saved.find(game.key())?.sheet else Sheet {}
}

fn Held.has_saved_sheet(self, saved: Shelf) -> Bool { saved_sheet(@game, saved) == @game.sheet }

// A solved game has no time but its own, so that's work too.
fn Held.adds_to(self, saved: Shelf) -> Bool {
  not @has_saved_sheet(saved) or (@game.is_solved and saved.find(@game.key())?.spent != @game.spent)
}

// Whether another tab has saved other work on the same puzzle since.
fn Held.clashes_with(self, saved: Shelf) -> Bool {
  saved.find(@game.key()) is some(theirs)
    and theirs.sheet != @began_as
    and theirs.sheet != @game.sheet
}

// The game that was changed last comes last.
pub type Backlog { held: List<Held> }
  claim every later in 0..@held.size {
    every earlier in 0..later { @held[earlier].game.id != @held[later].game.id }
  }

pub fn Backlog.new() -> Backlog { Backlog { held: [] } }

pub fn Backlog.is_empty(self) -> Bool { @held.is_empty() }

pub fn Backlog.add(edit self, take game: SavedGame, saved: Shelf) {
  earlier = copy @held.first_where(it => it.game.id == game.id and not it.has_saved_sheet(saved))
  began_as = earlier?.began_as else saved_sheet(game, saved)
  @held.retain(it => it.game.id != game.id)
  @held.push(Held { game, began_as })
}

// Keeps a held game's time up to date between moves, since its reading may be dropped (times.stet).
pub fn Backlog.update_spent(edit self, reading: Reading) {
  key = reading.key()
  for edit it in @held {
    if it.game.is_for(key) { it.game.spent = reading.spent }
  }
}

// The games as this tab shows them, with its own work in place of any other tab's.
pub fn Backlog.laid_over(self, saved: Shelf) -> Shelf {
  var shelf = copy saved
  for it in @held { shelf.put(it.game) }
  shelf
}

// The games as they're to be saved, with another tab's work in place of any that clashes with it.
pub fn Backlog.merged_with(self, saved: Shelf) -> Shelf {
  claim every game in result.games {
    saved.games.has(game) or any it in @held { it.game == game and may_be_saved(it, saved) }
  }

  // While the shelf has room, no other game is lost, and every one that may be saved is.
  claim if saved.games.size + @held.size <= 50 {
    every game in saved.games {
      result.games.has(game)
        or any it in @held { it.game.id == game.id and may_be_saved(it, saved) }
    }
  }

  claim if saved.games.size + @held.size <= 50 {
    every it in @held { not may_be_saved(it, saved) or result.games.has(it.game) }
  }

  var shelf = copy saved
  for done, it in @held {
    invariant shelf.games.size <= saved.games.size + done
    invariant every game in shelf.games {
      saved.games.has(game) or any put in @held { put.game == game and not put.clashes_with(saved) }
    }

    if not it.clashes_with(saved) { shelf.put(it.game) }
  }

  shelf
}

// A game may only replace the sheet that it began from, or one that's the same as its own.
spec fn may_be_saved(held: Held, saved: Shelf) -> Bool {
  theirs = saved.find(held.game.key())?.sheet
  theirs is none or theirs == held.began_as or theirs == held.game.sheet
}

// Follows a try at writing what `merged_with(saved)` gave.
pub fn Backlog.settle(edit self, saved: Shelf, was_written: Bool) {
  @held.retain(it => if was_written { it.clashes_with(saved) } else { it.adds_to(saved) })
}
