// The page's saved games and times. It goes on holding any that couldn't be saved, even once their
// puzzles have left the screen, and tries them again with each save. times.stet says how a puzzle's
// time is saved, and which one counts.
import storage
import tab
import ./backlog { Backlog }
import ./puzzle_id { PuzzleKey }
import ./shelf { SavedGame, Shelf }
import ./times { Reading, Times }

pub const shelf_key = "shelf"
pub const times_key = "times"

// Each write has the whole area copied to disk, so a running clock is only saved every third
// second. The wait begins at a tick. It ends halfway between two later ones, so that it's surely
// over when the third comes to begin the next.
const time_between_saves = 2500ms

// Only `:unsent` outlasts a browser that's killed. Players may still have games in the ordinary
// area, which stand in until the first save here, and are part of that.
live earlier = storage.slot(shelf_key, Shelf {})

// A slot whose save has failed stops hearing other tabs, so the one that reads never writes.
live shelf_reader = storage.slot(shelf_key, @earlier.value, area: :unsent)
live shelf_writer = storage.slot(shelf_key, Shelf {}, area: :unsent, shows_notice: false)
live times_reader = storage.slot(times_key, Times {}, area: :unsent)
live times_writer = storage.slot(times_key, Times {}, area: :unsent, shows_notice: false)

// What this tab has yet to save.
var backlog = Backlog()
var unsaved_times = Times {}

// What this tab goes by, which is what's saved with that laid over it.
pub live shelf: Shelf = @backlog.laid_over(@shelf_reader.value)
live times: Times = @unsaved_times.laid_over(@times_reader.value, @shelf_reader.value)

pub live has_unsaved_work = not @backlog.is_empty()

pub fn spent_on(key: PuzzleKey) -> Duration? { @times.spent_on(key, @shelf) }

// Takes in any save that this tab hasn't heard of yet.
pub fn read_again() {
  @shelf_reader.read_again()
  @times_reader.read_again()
}

// Saves a game as a move has left it.
pub fn save_game(game: SavedGame) {
  if game.spent is some(spent) { save_time(Reading(game.key(), spent, game.sheet)) }
  read_again()

  // The times are judged by the saved shelf, so they're written on both sides of a change to it.
  // Before it, a forgotten game's time goes, or a new game on that puzzle would take it up.
  write_times()
  write_shelf(game)

  // After it, a blank board's time becomes its game's, if that game was really written.
  write_times()
}

// It counts in this tab at once. A hidden page may be frozen or killed, so that doesn't wait to
// write it.
pub fn save_time(reading: Reading) {
  if @has_unsaved_work { @backlog.update_spent(reading) }
  @unsaved_times.put(reading)
  if tab.visible { flush_times_soon() } else { flush_times() }
}

action flush_times_soon() {
  skip if running

  await sleep(time_between_saves)
  flush_times()
}

fn flush_times() {
  read_again()
  write_times()
}

// These two replace what's saved, so `read_again` has to come first. Each reads back what it wrote.
fn write_shelf(game: SavedGame) {
  saved = copy @shelf_reader.value
  @backlog.add(game, saved)
  @shelf_writer.set(@backlog.merged_with(saved))
  @backlog.settle(saved, was_written: not @shelf_writer.has_failed)
  @shelf_reader.read_again()
}

fn write_times() {
  @times_writer.set(@times)
  if not @times_writer.has_failed { @unsaved_times = Times {} }
  @times_reader.read_again()
}
