import json
import random
import test_tabs { BrowserTab, css, open_tab, wait }
import ../playing {
  answer, clock, count_unfinished, fill_all_but, go_back, open_puzzle, open_todays, reload,
  shown_on, start_over, strike, touch, write,
}
import ../storing { save_warning, saved_shelf, saved_times, shelve_unfinished, skip_to }
import ./saving { shelf_key, times_key }
import ./sheet { Mark, Sheet }
import ./shelf { SavedGame }

test "a reload loses five seconds at most, however long ago the last move was" with test_tabs {
  set_time_limit(120s)
  tab = open_puzzle()
  wait(10s)
  write(tab, 8, 2)
  wait(3m)
  reload(tab)
  expect shown_on(tab, 8) == ["2"] and "3:05" <= clock(tab) <= "3:10"
  wait(1m)
  expect "4:05" <= clock(tab) <= "4:10"
}

test "what's saved is never five seconds behind the clock, even with no move" with test_tabs {
  tab = open_puzzle()
  for quarters in 1..=60 {
    wait(250ms)
    saved = json.decode<Times>(tab.stored(:unsent, times_key) else "\{}")
    expect 0s <= 100ms + 250ms * quarters - (saved.readings.first()?.spent else 0s) <= 4s
  }
}

test "a page that's hidden saves its time at once" with test_tabs {
  tab = open_puzzle()
  wait(each(4s, 5s, 6s))
  shown = clock(tab)
  tab.hide()
  tab.close()
  expect clock(open_puzzle()) == shown
}

test "the last seconds on a puzzle are saved after it has left the screen" with test_tabs {
  tab = open_puzzle()
  wait(each(4s, 5s, 6s))
  shown = clock(tab)
  open_todays(tab, "Steady")
  wait(3s)
  tab.close()
  expect clock(open_puzzle()) == shown
}

test "each puzzle has its own time, which the chooser gives" with test_tabs {
  tab = open_puzzle()
  write(tab, 8, 2)
  wait(30s)
  open_todays(tab, "Steady")
  expect clock(tab) == "0:00"
  wait(2m)
  tab.click("New puzzle")
  expect tab.texts(css(".unfinished li > *")) == ["Gentle, patch 1", "4% full", "0:30"]
  tab.click("Gentle, patch 1")
  wait(100ms)
  expect clock(tab) == "0:30"

  // The game that's behind the chooser keeps step with its clock.
  tab.click("New puzzle")
  for expected in ["0:31", "0:32", "0:33"] {
    wait(1s)
    expect clock(tab) == expected and tab.texts(css(".unfinished .time")) == [expected]
  }
}

test "the chooser has room for a long name and a long time on a narrow phone" with test_tabs {
  tab = open_puzzle("/?level=knotty&patch=20270109")
  write(tab, 30, 1)
  skip_to(tab, 1h + 2m + 3s)
  tab.resize(320, 900)
  tab.click("New puzzle")
  expect tab.texts(css(".unfinished .time")) == ["1:02:03"]
  expect not tab.overflows_horizontally(css(".unfinished"))
}

test "a blank board keeps its time beside a full shelf, and leaves that as it was" with test_tabs {
  tab = open_puzzle()
  shelve_unfinished(tab, 50)
  shelf = tab.stored(:unsent, shelf_key)
  wait(1m)
  reload(tab)
  expect "0:55" <= clock(tab) <= "1:00" and tab.stored(:unsent, shelf_key) == shelf
}

test "a game's time is forgotten with it" with test_tabs {
  tab = open_puzzle()
  wait(30s)
  write(tab, 8, 2)
  wait(each(0s, 30s))
  open_todays(tab, "Steady")
  shelve_unfinished(tab, 50)
  go_back(tab)
  expect shown_on(tab, 8).is_empty() and clock(tab) == "0:00"
  write(tab, 8, 2)
  wait(1s)
  expect clock(tab) == "0:01"
}

test "the last 50 blank boards keep their times, and cost no game its own" {
  ids = List.filled_by(53, at => PuzzleId { level: :gentle, number: at + 1 })
  shelf = Shelf { games: [SavedGame { id: ids[0], totals: [] }] }
  var saved = Times {}
  for at, id in ids {
    held = Times { readings: [Reading { id, totals: [], spent: 1s * at, needs_no_game: at > 0 }] }
    saved = held.laid_over(saved, shelf)
  }

  expect ids.filter_map(id => saved.find(PuzzleKey { id, totals: [] })?.seconds())
    == List.filled_by(53, at => Int(at)).filter(at => at != 1 and at != 2)
  expect saved.spent_on(PuzzleKey { id: ids[9], totals: [3] }, shelf) is none
}

fn seconds_on(tab: BrowserTab) -> Int {
  (minutes, some(seconds)) = clock(tab).cut(':') else panic("there's no clock")
  60 * (minutes.to_int() else panic("no minutes")) + (seconds.to_int() else panic("no seconds"))
}

// The model is one stopwatch for the puzzle, which knows nothing of ticks or saves.
test "two tabs count just the time that either shows the board unsolved, once" with test_tabs {
  set_time_limit(120s)
  first = open_puzzle()
  fill_all_but(first, 8)
  tabs = [first, open_puzzle()]
  var rng = random.new(each(1, 2)), is_shown = [true, true], is_solved = false, solver = 0
  var model = 0, last_read = [0, 0]
  for _ in 0..40 {
    // Only the tab that solved it has that move to undo, so it gets more turns.
    at = if is_solved and rng.below(2) == 0 { solver } else { rng.below(2) }
    if not is_shown[at] or rng.below(2) == 0 {
      if is_shown[at] { tabs[at].hide() } else { tabs[at].show() }
      is_shown[at] = not is_shown[at]
    } else if not is_solved {
      write(tabs[at], 8, 2)
      (is_solved, solver) = (true, at)
    } else if at == solver {
      tabs[at].click("Undo")
      is_solved = false
    }

    wait(5s)
    if is_shown.has(true) and not is_solved { model += 5 }
    for which, tab in tabs {
      expect last_read[which] <= seconds_on(tab) <= model
      last_read[which] = seconds_on(tab)
      expect not is_shown[which] or last_read[which] >= model - 1
    }
  }

  // The clock both ran and stood still for a good part of the 200 seconds.
  expect 50 <= model <= 150
}

test "tabs on two puzzles keep both times, and neither's ticks write the games" with test_tabs {
  (first, second) = (open_puzzle(), open_puzzle("/?level=gentle&patch=2"))
  write(first, 8, 2)
  write(second, 3, 4)
  shelf = first.stored(:unsent, shelf_key)
  wait(20s)
  second.hide()
  wait(20s)
  expect first.stored(:unsent, shelf_key) == shelf and not first.is_disabled("Undo")
  second.show()
  for tab in [first, second] { reload(tab) }
  expect 35 <= seconds_on(first) <= 40 and seconds_on(second) == 20
}

test "a solve that this tab hasn't heard of stops its clock, and keeps its time" with test_tabs {
  tab = open_puzzle()
  write(tab, 9, 8)
  wait(20s)
  var saved = saved_shelf(tab)
  for tile, digit in answer { saved.games[0].sheet.marks[tile] = Mark { digit } }
  saved.games[0].is_solved = true
  saved.games[0].spent = 20100ms
  tab.store(:unsent, shelf_key, json.encode(saved), is_heard: false)
  for _ in 0..2 {
    wait(1m)
    expect tab.is_visible("Solved in 0:20") and clock(tab) == "0:20"
    reload(tab)
  }
}

test "whatever befalls what's saved, the clock on the screen runs on" with test_tabs {
  set_time_limit(120s)
  tab = open_puzzle()
  wait(10s)
  write(tab, 8, 2)
  wait(10s)

  // An older page saves the games without their times.
  var untimed = saved_shelf(tab)
  untimed.games[0].spent = none
  tab.store(:unsent, shelf_key, each<Text?>(none, "\{", json.encode(untimed)))
  tab.store(:unsent, times_key, each<Text?>(none, "\{"))
  expect clock(tab) == "0:20"
  wait(10s)
  write(tab, 3, 3)
  reload(tab)
  expect clock(tab) == "0:30"
}

test "time that can't be saved is held, with no warning, until there's room" with test_tabs {
  tab = open_puzzle()
  write(tab, 8, 2)
  tab.set_storage_full(true)
  wait(30s)
  expect tab.count(css("[role=alert], .toast")) == 0
  open_todays(tab, "Steady")
  wait(10s)
  go_back(tab)
  expect clock(tab) == "0:30"
  tab.set_storage_full(false)
  wait(5s)
  reload(tab)
  expect 31 <= seconds_on(tab) <= 35
}

test "a tab that holds only time still follows another tab's moves" with test_tabs {
  (tab, other) = (open_puzzle(), open_puzzle())
  tab.set_storage_full(true)
  wait(10s)
  tab.set_storage_full(false)
  write(other, 3, 3)
  wait(100ms)
  expect shown_on(tab, 3) == ["3"] and clock(tab) == "0:10"
}

test "solving a saved board again, in a later time, is held like any other move" with test_tabs {
  set_time_limit(120s)
  tab = open_puzzle()
  fill_all_but(tab, 8)
  write(tab, 8, 2)
  tab.set_storage_full(true)
  tab.click("Undo")
  wait(10s)
  tab.click("Redo")
  expect tab.is_visible(save_warning)
  open_todays(tab, "Steady")
  go_back(tab)
  expect tab.is_visible("Solved in 0:10")
}

// Here full storage refuses every write. A real one takes a time and not a game, which is as if
// there were room again before the next tick.
test "a first move that can't be saved leaves the time that was saved" with test_tabs {
  tab = open_puzzle()
  wait(20s)
  tab.set_storage_full(true)
  write(tab, 8, 2)
  expect tab.is_visible(save_warning)
  tab.set_storage_full(each(true, false))
  wait(3s)
  reload(tab)
  expect shown_on(tab, 8).is_empty() and 15 <= seconds_on(tab) <= 23
}

type Board = never_touched | begun | cleared | beside_full_shelf

// Has another tab save 50 games, each of which ran on for a minute after its last move.
fn fill_shelf_with_times(tab: BrowserTab) {
  shelve_unfinished(tab, 50)
  readings = saved_shelf(tab).games.map(game => {
    Reading { id: game.id, totals: game.totals, spent: 1m, needs_no_game: false }
  })

  tab.store(:unsent, times_key, json.encode(Times { readings }))
}

test "no kind of move that can't be saved costs any puzzle its saved time" with test_tabs {
  set_time_limit(120s)
  tab = open_puzzle()
  board = each(Board.all)
  if board is :begun | :cleared { write(tab, 3, 3) }
  if board == :cleared { start_over(tab) }
  if board == :beside_full_shelf { fill_shelf_with_times(tab) }
  touch(tab, 9)
  wait(10s)
  before = saved_times(tab)

  tab.set_storage_full(true)
  match each("8", "shift+8", "f", "strike", "undo") {
    "strike" => strike(tab, "green", "29")
    "undo" => for key in ["8", "ctrl+z", "ctrl+z"] { tab.press(key) }
    key => tab.press(key)
  }

  tab.set_storage_full(false)
  wait(4s)
  reload(tab)
  expect 10 <= seconds_on(tab) <= 14
  wait(4s)
  after = saved_times(tab)
  for it in before.readings { expect (after.find(it.key()) else 0s) >= it.spent }
}

test "a held game keeps its time while another tab saves times" with test_tabs {
  set_time_limit(120s)
  (other, tab) = (open_puzzle("/?level=gentle&patch=2"), open_puzzle())
  other.hide()
  wait(each(0s, 5s))
  tab.set_storage_full(true)
  write(tab, 8, 2)
  tab.set_storage_full(false)
  wait(30s)
  shown = clock(tab)
  open_todays(tab, "Steady")
  wait(3s)
  other.show()
  wait(5s)
  go_back(tab)
  expect shown_on(tab, 8) == ["2"] and clock(tab) == shown
}

const gentle_one = `"id":{"level":"gentle","number":1},`
  + `"totals":[17,7,24,6,3,13,3,10,4,11,19,7,14,8,19,13,15,5,19,15,14]`

// The text that the published page saves for a time on Gentle patch 1.
fn times_text(spent: Str, is_blank: Bool) -> Text {
  "\{\"readings\":[\{{gentle_one},\"spent\":{spent},\"is_blank\":{is_blank}}]}"
}

test "a saved time that has no game counts only if it was a blank board's" with test_tabs {
  (is_blank, expected) = each((true, "1:23"), (false, "0:00"))
  tab = open_tab("/?level=gentle&patch=1")
  tab.store(:unsent, "times", times_text("83000.4", is_blank))
  reload(tab)
  expect clock(tab) == expected
  expect count_unfinished(tab) == 0
}

test "a saved time outranks its game's earlier one, and is saved in the same form" with test_tabs {
  shelf = "\{\"games\":[\{{gentle_one},"
    + `"sheet":{"marks":[[8,{"digit":2,"notes":{"bits":0}}]]},`
    + `"percent_full":4,"is_solved":false,"spent":4148.4}]}`

  tab = open_tab("/?level=gentle&patch=1")
  tab.store(:unsent, "times", times_text("83000.4", is_blank: false))
  tab.store(:unsent, "shelf", shelf)
  reload(tab)
  expect shown_on(tab, 8) == ["2"] and clock(tab) == "1:23"
  wait(4s)
  saved = tab.stored(:unsent, "times") else ""
  spent = json.decode<Times>(saved).readings[0].spent
  expect 85s <= spent <= 88s and saved == times_text(json.encode(spent), is_blank: false)
}
