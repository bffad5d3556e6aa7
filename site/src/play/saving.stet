// The page's saved games. It goes on holding any that couldn't be saved, even once their puzzles
// have left the screen, and tries them again with each save.
import storage
import tab
import ./backlog { Backlog }
import ./puzzle_id { PuzzleKey }
import ./shelf { SavedGame, Shelf }
import ./times { Reading, Times }

pub const shelf_key = "shelf"
pub const times_key = "times"

// Only `:unsent` outlasts a browser that's killed. Players may still have games in the ordinary
// area, which stand in until the first save here, and are part of that.
live earlier = storage.slot(shelf_key, Shelf {})

// A slot whose save has failed stops hearing other tabs, so the one that reads never writes.
live reader = storage.slot(shelf_key, @earlier.value, area: :unsent)
live writer = storage.slot(shelf_key, Shelf {}, area: :unsent, shows_notice: false)
live time_reader = storage.slot(times_key, Times {}, area: :unsent)
live time_writer = storage.slot(times_key, Times {}, area: :unsent, shows_notice: false)

var backlog = Backlog()
pub live shelf: Shelf = @backlog.laid_over(@reader.value)
pub live has_unsaved_work = not @backlog.is_empty()

var unsaved_times = Times {}
live times: Times = @unsaved_times.laid_over(@time_reader.value, @reader.value)

pub fn save(game: SavedGame) {
  // This catches up, and drops any forgotten game's time before a new game can take it up.
  save_times()
  saved = copy @reader.value
  @backlog.add(game, saved)
  @writer.set(@backlog.merged_with(saved))
  @backlog.settle(saved, was_written: not @writer.has_failed)

  // This catches up again, and ties the time of each game that was written to that game.
  save_times()
}

pub fn spent_on(key: PuzzleKey) -> Duration? { @times.spent_on(key, @shelf) }

// It counts in this tab at once. A hidden page may be frozen or killed, so that doesn't wait to
// save.
pub fn note_time(reading: Reading) {
  if @has_unsaved_work { @backlog.note_time(reading) }
  @unsaved_times.put(reading)
  if tab.visible { save_times_soon() } else { save_times() }
}

// Each write has the whole area copied to disk, so a running clock is saved every third second.
action save_times_soon() {
  skip if running

  await sleep(2500ms)
  save_times()
}

fn save_times() {
  catch_up()
  @time_writer.set(@times)
  if not @time_writer.has_failed { @unsaved_times = Times {} }
  catch_up()
}

// Takes in any save that this tab hasn't heard of yet.
pub fn catch_up() {
  @reader.read_again()
  @time_reader.read_again()
}
