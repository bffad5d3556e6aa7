// The work on one puzzle, through a reload, Start over and other tabs' moves. What happens when a
// save goes wrong is in saving.tests.
import json
import test_tabs { css, wait }
import ../playing {
  answer, count_unfinished, open_puzzle, pencil, reload, shown_on, start_over, strike, touch, write,
}
import ../storing { save_a_three, saved_shelf }
import ./saving { shelf_key }
import ./sheet { Mark }

with test_tabs

test "digits and notes outlast a reload, and belong to one puzzle" {
  tab = open_puzzle()
  write(tab, 8, 1)
  touch(tab, 7)
  tab.press("p")
  tab.press("4")
  reload(tab)
  expect shown_on(tab, 8) == ["1"] and shown_on(tab, 7) == ["4"]
  other = open_puzzle("/?level=gentle&patch=2")
  expect other.count(css(".bead:not(.given) text")) == 0
}

test "two tabs on one puzzle keep each other's digits, and Undo can't erase the other's" {
  (first, second) = (open_puzzle(), open_puzzle())
  write(first, 8, 1)
  wait(100ms)
  write(second, 3, 3)
  wait(100ms)
  for tab in [first, second] {
    expect shown_on(tab, 8) == ["1"] and shown_on(tab, 3) == ["3"]
  }

  expect first.is_disabled("Undo") and not second.is_disabled("Undo")
}

test "a tab on another puzzle leaves this one's Undo alone" {
  (first, second) = (open_puzzle(), open_puzzle("/?level=gentle&patch=2"))
  write(first, 8, 1)
  second.click(css("#total-0"))
  second.press("backspace")
  second.press("5")
  wait(100ms)
  expect shown_on(first, 8) == ["1"] and not first.is_disabled("Undo")
}

test "starting over can be undone" {
  tab = open_puzzle()
  expect tab.is_disabled("Start over")
  write(tab, 8, 1)
  start_over(tab)
  expect shown_on(tab, 8).is_empty() and shown_on(tab, 25) == ["6"]
  tab.click("Undo")
  reload(tab)
  expect shown_on(tab, 8) == ["1"]
}

test "after a reload, starting over is final and leaves nothing to carry on with" {
  tab = open_puzzle()
  write(tab, 8, 2)
  start_over(tab)
  reload(tab)
  expect shown_on(tab, 8).is_empty() and tab.is_disabled("Undo") and tab.is_disabled("Redo")
  expect count_unfinished(tab) == 0
}

test "starting over clears the board in another tab too" {
  (first, second) = (open_puzzle(), open_puzzle())
  write(first, 8, 1)
  wait(100ms)
  expect shown_on(second, 8) == ["1"]
  start_over(first)
  wait(100ms)
  expect shown_on(second, 8).is_empty()
}

test "a move keeps the digits from a save that this tab hasn't heard of" {
  tab = open_puzzle()
  write(tab, 8, 1)
  saved = tab.stored(:unsent, shelf_key)
  tab.store(:unsent, shelf_key, none)
  reload(tab)
  tab.store(:unsent, shelf_key, saved, is_heard: false)
  write(tab, 3, 3)
  expect shown_on(tab, 8) == ["1"] and shown_on(tab, 3) == ["3"]
}

test "Redo keeps a save that this tab hasn't heard of, in place of the move that was undone" {
  tab = open_puzzle()
  write(tab, 8, 1)
  tab.click("Undo")
  save_a_three(tab, is_heard: false)
  tab.click("Redo")
  for _ in 0..2 {
    expect shown_on(tab, 3) == ["3"] and shown_on(tab, 8).is_empty()
    reload(tab)
  }
}

test "no kind of move wipes out a save that this tab hasn't heard of" {
  set_time_limit(120s)
  tab = open_puzzle()
  write(tab, 9, 8)
  write(tab, 8, 1)
  tab.click("Undo")
  for _ in 0..2 { tab.click("Nudge") }
  save_a_three(tab, is_heard: false)
  match each(
    "5",
    "shift+5",
    "backspace",
    "f",
    "ctrl+z",
    "ctrl+shift+z",
    "nudge",
    "strike",
    "start over",
  ) {
    "strike" => tab.click(css(".stretch:first-child li:first-child button"))
    "nudge" => tab.click(css(".nudge > button:last-child"))
    "start over" => {
      start_over(tab)
      tab.click("Undo")
    }
    key => tab.press(key)
  }

  reload(tab)
  expect shown_on(tab, 3) == ["3"] and shown_on(tab, 9) == ["8"]
}

test "clearing a tile's notes doesn't erase a digit that this tab hasn't heard of" {
  tab = open_puzzle()
  pencil(tab, 3, "1")
  tab.click("Nudge")
  save_a_three(tab, is_heard: false)
  tab.click("Clear its notes")
  expect shown_on(tab, 3) == ["3"]
}

test "a board that another tab has solved takes no strike, even before this one hears of it" {
  tab = open_puzzle()
  write(tab, 9, 8)
  var saved = saved_shelf(tab)
  for tile, digit in answer { saved.games[0].sheet.marks[tile] = Mark { digit } }
  tab.store(:unsent, shelf_key, json.encode(saved), is_heard: false)
  strike(tab, "green", "38")
  expect tab.is_visible("Every stretch adds up")
  expect tab.stored(:unsent, shelf_key) == json.encode(saved)
}
