import json
import test_tabs { BrowserTab, css, wait }
import ../playing { clock, open_puzzle, reload, shown_on, write }
import ./saving { shelf_key, times_key }
import ./sheet { Mark, Sheet }
import ./shelf { SavedGame }

fn open_todays(tab: BrowserTab, level: Str) {
  tab.click("New puzzle")
  tab.click(level)
  tab.click("Today's patch")
  wait(100ms)
}

test "a reload loses five seconds at most, however long ago the last move was" with test_tabs {
  set_time_limit(120s)
  tab = open_puzzle()
  wait(10s)
  write(tab, 8, 2)
  wait(3m)
  reload(tab)
  expect shown_on(tab, 8) == ["2"] and "3:05" <= clock(tab) <= "3:10"
  wait(1m)
  expect "4:05" <= clock(tab) <= "4:10"
}

test "what's saved is never five seconds behind the clock, even with no move" with test_tabs {
  tab = open_puzzle()
  for quarters in 1..=60 {
    wait(250ms)
    saved = json.decode<Times>(tab.stored(:unsent, times_key) else "\{}")
    expect 0s <= 100ms + 250ms * quarters - (saved.readings.first()?.spent else 0s) <= 4s
  }
}

test "a page that's hidden saves its time at once" with test_tabs {
  tab = open_puzzle()
  wait(each(4s, 5s, 6s))
  shown = clock(tab)
  tab.hide()
  tab.close()
  expect clock(open_puzzle()) == shown
}

test "the last seconds on a puzzle are saved after it has left the screen" with test_tabs {
  tab = open_puzzle()
  wait(each(4s, 5s, 6s))
  shown = clock(tab)
  open_todays(tab, "Steady")
  wait(3s)
  tab.close()
  expect clock(open_puzzle()) == shown
}

test "each puzzle has its own time, which the chooser gives" with test_tabs {
  tab = open_puzzle()
  write(tab, 8, 2)
  wait(30s)
  open_todays(tab, "Steady")
  expect clock(tab) == "0:00"
  wait(2m)
  tab.click("New puzzle")
  expect tab.texts(css(".unfinished li > *")) == ["Gentle, patch 1", "4% full", "0:30"]
  tab.click("Gentle, patch 1")
  wait(100ms)
  expect clock(tab) == "0:30"

  // The game that's behind the chooser keeps step with its clock.
  tab.click("New puzzle")
  for expected in ["0:31", "0:32", "0:33"] {
    wait(1s)
    expect clock(tab) == expected and tab.texts(css(".unfinished .time")) == [expected]
  }
}

// Has another tab save 50 Knotty games in place of whatever was saved.
fn fill_shelf(tab: BrowserTab) {
  sheet = Sheet { marks: Map.of([8], tile => (tile, Mark { digit: 1 })) }
  games = List.filled_by(50, at => {
    SavedGame { id: PuzzleId { level: :knotty, number: at + 1 }, totals: [], sheet }
  })

  tab.store(:unsent, shelf_key, json.encode(Shelf { games }))
}

test "a blank board keeps its time beside a full shelf, and leaves that as it was" with test_tabs {
  tab = open_puzzle()
  fill_shelf(tab)
  shelf = tab.stored(:unsent, shelf_key)
  wait(1m)
  reload(tab)
  expect "0:55" <= clock(tab) <= "1:00" and tab.stored(:unsent, shelf_key) == shelf
}

test "a game's time is forgotten with it" with test_tabs {
  tab = open_puzzle()
  wait(30s)
  write(tab, 8, 2)
  wait(each(0s, 30s))
  open_todays(tab, "Steady")
  fill_shelf(tab)
  tab.back()
  wait(100ms)
  expect shown_on(tab, 8).is_empty() and clock(tab) == "0:00"
  write(tab, 8, 2)
  wait(1s)
  expect clock(tab) == "0:01"
}

test "the last 50 blank boards keep their times, and cost no game its own" {
  ids = List.filled_by(53, at => PuzzleId { level: :gentle, number: at + 1 })
  shelf = Shelf { games: [SavedGame { id: ids[0], totals: [] }] }
  var saved = Times {}
  for at, id in ids {
    held = Times { readings: [Reading { id, totals: [], spent: 1s * at, is_blank: at > 0 }] }
    saved = held.laid_over(saved, shelf)
  }

  expect ids.filter_map(id => saved.find(id, [])?.seconds())
    == List.filled_by(53, at => Int(at)).filter(at => at != 1 and at != 2)
  expect saved.spent_on(ids[9], [3], shelf) is none
}
