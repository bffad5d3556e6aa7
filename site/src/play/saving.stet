// The page's one slot for saved games. It goes on holding a game that the browser wouldn't save, so
// a second slot, or one that went with the puzzle, would lose that.
import storage
import ./shelf { SavedGame, Shelf }

pub const shelf_key = "shelf"

// Only `:unsent` outlasts a browser that's killed. Players may still have games in the ordinary
// area, which stand in until the first save here, and are part of that.
live earlier = storage.slot(shelf_key, Shelf {})
live store = storage.slot(shelf_key, @earlier.value, area: :unsent)
pub live shelf: Shelf = @store.value

pub fn save(game: SavedGame) { @store.change(it => it.put(copy game)) }

// Takes in any save of another tab's that this one hasn't heard of yet.
pub fn catch_up() { @store.read_again() }
