// What the page tests share for reading what's saved, and for saving as another tab would.
import json
import test_tabs { BrowserTab, wait }
import ./play/puzzle_id { PuzzleId }
import ./play/saving { shelf_key, times_key }
import ./play/sheet { Mark, Sheet }
import ./play/shelf { SavedGame, Shelf }
import ./play/times { Times }

pub const save_warning = "Your changes couldn't be saved on this device."

pub fn saved_shelf(tab: BrowserTab) -> Shelf {
  json.decode<Shelf>(tab.stored(:unsent, shelf_key) else "")
}

pub fn saved_times(tab: BrowserTab) -> Times {
  json.decode<Times>(tab.stored(:unsent, times_key) else "")
}

// Has another tab save this many Knotty games, each with one digit, in place of whatever was saved.
pub fn shelve_unfinished(tab: BrowserTab, count: Int) {
  sheet = Sheet { marks: Map.of([8], tile => (tile, Mark { digit: 1 })) }
  games = List.filled_by(count, at => {
    SavedGame { id: PuzzleId { level: :knotty, number: at + 1 }, totals: [], sheet }
  })

  tab.store(:unsent, shelf_key, json.encode(Shelf { games }))
}

// Has another tab save a 3 on tile 3.
pub fn save_a_three(tab: BrowserTab, is_heard: Bool) {
  var saved = saved_shelf(tab)
  saved.games[0].sheet.marks[3] = Mark { digit: 3 }
  tab.store(:unsent, shelf_key, json.encode(saved), is_heard: is_heard)
}

// Has another tab count the open puzzle's time up to this, since every tick of an hour takes a
// test most of a minute.
pub fn skip_to(tab: BrowserTab, spent: Duration) {
  wait(4s)
  var saved = saved_times(tab)
  saved.readings[0].spent = spent
  tab.store(:unsent, times_key, json.encode(saved))
}
