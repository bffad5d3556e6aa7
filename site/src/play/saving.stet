// The page's saved games. It goes on holding any that couldn't be saved, even once their puzzles
// have left the screen, and tries them again with each save.
import storage
import ./backlog { Backlog }
import ./shelf { SavedGame, Shelf }

pub const shelf_key = "shelf"

// Only `:unsent` outlasts a browser that's killed. Players may still have games in the ordinary
// area, which stand in until the first save here, and are part of that.
live earlier = storage.slot(shelf_key, Shelf {})

// A slot whose save has failed stops hearing other tabs, so the one that reads never writes.
live reader = storage.slot(shelf_key, @earlier.value, area: :unsent)
live writer = storage.slot(shelf_key, Shelf {}, area: :unsent, shows_notice: false)

var backlog = Backlog()
pub live shelf: Shelf = @backlog.laid_over(@reader.value)
pub live has_unsaved_work = not @backlog.is_empty()

pub fn save(game: SavedGame) {
  catch_up()
  saved = copy @reader.value
  @backlog.add(game, saved)
  @writer.set(@backlog.merged_with(saved))
  @backlog.settle(saved, was_written: not @writer.has_failed)
  catch_up()
}

// Takes in any save that this tab hasn't heard of yet.
pub fn catch_up() { @reader.read_again() }
