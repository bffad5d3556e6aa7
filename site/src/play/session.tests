import json
import test_tabs { BrowserTab, css, open_blank_tab, wait }
import ../playing {
  answer, count_unfinished, go_back, open_puzzle, open_todays, pencil, reload, shown_on, start_over,
  strike, touch, visit, write,
}
import ../storing { save_a_three, save_warning, saved_shelf, shelve_unfinished }
import ./saving { shelf_key }
import ./sheet { Mark, Sheet }

with test_tabs

test "digits and notes outlast a reload, and belong to one puzzle" {
  tab = open_puzzle()
  write(tab, 8, 1)
  touch(tab, 7)
  tab.press("p")
  tab.press("4")
  reload(tab)
  expect shown_on(tab, 8) == ["1"] and shown_on(tab, 7) == ["4"]
  other = open_puzzle("/?level=gentle&patch=2")
  expect other.count(css(".bead:not(.given) text")) == 0
}

test "two tabs on one puzzle keep each other's digits, and Undo can't erase the other's" {
  (first, second) = (open_puzzle(), open_puzzle())
  write(first, 8, 1)
  wait(100ms)
  write(second, 3, 3)
  wait(100ms)
  for tab in [first, second] {
    expect shown_on(tab, 8) == ["1"] and shown_on(tab, 3) == ["3"]
  }

  expect first.is_disabled("Undo") and not second.is_disabled("Undo")
}

test "a tab on another puzzle leaves this one's Undo alone" {
  (first, second) = (open_puzzle(), open_puzzle("/?level=gentle&patch=2"))
  write(first, 8, 1)
  second.click(css("#total-0"))
  second.press("backspace")
  second.press("5")
  wait(100ms)
  expect shown_on(first, 8) == ["1"] and not first.is_disabled("Undo")
}

test "starting over can be undone" {
  tab = open_puzzle()
  expect tab.is_disabled("Start over")
  write(tab, 8, 1)
  start_over(tab)
  expect shown_on(tab, 8).is_empty() and shown_on(tab, 25) == ["6"]
  tab.click("Undo")
  reload(tab)
  expect shown_on(tab, 8) == ["1"]
}

test "after a reload, starting over is final and leaves nothing to carry on with" {
  tab = open_puzzle()
  write(tab, 8, 2)
  start_over(tab)
  reload(tab)
  expect shown_on(tab, 8).is_empty() and tab.is_disabled("Undo") and tab.is_disabled("Redo")
  expect count_unfinished(tab) == 0
}

test "a key that writes nothing costs no other game its place on a full shelf" {
  tab = open_puzzle()
  shelve_unfinished(tab, 50)
  touch(tab, 8)
  tab.press("backspace")
  expect count_unfinished(tab) == 50
}

test "a board with only a note takes its place on a full shelf, and is listed as unfinished" {
  tab = open_puzzle()
  shelve_unfinished(tab, 50)
  touch(tab, 7)
  tab.press("shift+4")
  reload(tab)
  expect tab.attribute(css("#tile-7"), "aria-label") == "Tile 8, notes 4"
  expect count_unfinished(tab) == 50
    and tab.texts(css(".unfinished button"))[0] == "Gentle, patch 1"
}

test "a board that was cleared gives up its place before an unfinished game does" {
  tab = open_puzzle()
  shelve_unfinished(tab, 49)
  write(tab, 8, 1)
  start_over(tab)
  other = open_puzzle("/?level=gentle&patch=2")
  other.press("down")
  other.press("5")
  expect other.texts(css(".bead:not(.given) text")) == ["5"] and count_unfinished(other) == 50
}

test "play goes on when the saved games can't be read, or nothing can be saved" {
  tab = open_puzzle()
  tab.store(:unsent, shelf_key, "\{\"games\": 3")
  reload(tab)
  tab.set_storage_full(true)
  write(tab, 8, 1)
  write(tab, 3, 3)
  wait(100ms)
  expect shown_on(tab, 8) == ["1"] and shown_on(tab, 3) == ["3"]
}

test "the board keeps its digits when another tab's saves push its game off the shelf" {
  tab = open_puzzle()
  write(tab, 8, 1)
  shelve_unfinished(tab, 50)
  wait(100ms)
  expect shown_on(tab, 8) == ["1"] and not tab.is_disabled("Undo")
}

test "digits that couldn't be saved are still there after a look at another puzzle" {
  tab = open_puzzle()
  tab.set_storage_full(true)
  write(tab, 8, 1)
  open_todays(tab, "Gentle")
  go_back(tab)
  expect shown_on(tab, 8) == ["1"]
}

test "a tab whose save failed keeps its digits, and doesn't save over another tab's" {
  (first, second) = (open_puzzle(), open_puzzle())
  first.set_storage_full(true)
  write(first, 8, 1)
  first.set_storage_full(false)
  write(second, 3, 3)
  wait(100ms)
  write(first, 9, 8)
  wait(100ms)
  expect shown_on(first, 8) == ["1"] and shown_on(first, 9) == ["8"]
  expect first.is_visible(save_warning)
  expect shown_on(second, 3) == ["3"]
}

test "starting over clears the board in another tab too" {
  (first, second) = (open_puzzle(), open_puzzle())
  write(first, 8, 1)
  wait(100ms)
  expect shown_on(second, 8) == ["1"]
  start_over(first)
  wait(100ms)
  expect shown_on(second, 8).is_empty()
}

test "a move keeps the digits from a save that this tab hasn't heard of" {
  tab = open_puzzle()
  write(tab, 8, 1)
  saved = tab.stored(:unsent, shelf_key)
  tab.store(:unsent, shelf_key, none)
  reload(tab)
  tab.store(:unsent, shelf_key, saved, is_heard: false)
  write(tab, 3, 3)
  expect shown_on(tab, 8) == ["1"] and shown_on(tab, 3) == ["3"]
}

test "Redo keeps a save that this tab hasn't heard of, in place of the move that was undone" {
  tab = open_puzzle()
  write(tab, 8, 1)
  tab.click("Undo")
  save_a_three(tab, is_heard: false)
  tab.click("Redo")
  for _ in 0..2 {
    expect shown_on(tab, 3) == ["3"] and shown_on(tab, 8).is_empty()
    reload(tab)
  }
}

test "no kind of move wipes out a save that this tab hasn't heard of" {
  set_time_limit(120s)
  tab = open_puzzle()
  write(tab, 9, 8)
  write(tab, 8, 1)
  tab.click("Undo")
  for _ in 0..2 { tab.click("Nudge") }
  save_a_three(tab, is_heard: false)
  match each(
    "5",
    "shift+5",
    "backspace",
    "f",
    "ctrl+z",
    "ctrl+shift+z",
    "nudge",
    "strike",
    "start over",
  ) {
    "strike" => tab.click(css(".stretch:first-child li:first-child button"))
    "nudge" => tab.click(css(".nudge > button:last-child"))
    "start over" => {
      start_over(tab)
      tab.click("Undo")
    }
    key => tab.press(key)
  }

  reload(tab)
  expect shown_on(tab, 3) == ["3"] and shown_on(tab, 9) == ["8"]
}

test "clearing a tile's notes doesn't erase a digit that this tab hasn't heard of" {
  tab = open_puzzle()
  pencil(tab, 3, "1")
  tab.click("Nudge")
  save_a_three(tab, is_heard: false)
  tab.click("Clear its notes")
  expect shown_on(tab, 3) == ["3"]
}

test "a board that another tab has solved takes no strike, even before this one hears of it" {
  tab = open_puzzle()
  write(tab, 9, 8)
  var saved = saved_shelf(tab)
  for tile, digit in answer { saved.games[0].sheet.marks[tile] = Mark { digit } }
  tab.store(:unsent, shelf_key, json.encode(saved), is_heard: false)
  strike(tab, "green", "38")
  expect tab.is_visible("Every stretch adds up")
  expect tab.stored(:unsent, shelf_key) == json.encode(saved)
}

type Mishap = other_tab | unheard_tab | pushed_off | damaged | removed | storage_full
type Reaction = nothing | undo_and_redo | start_over_and_undo

// Returns whether it also put a 3 on tile 3.
fn suffer(mishap: Mishap, tab: BrowserTab) -> Bool {
  match mishap {
    :other_tab | :unheard_tab => save_a_three(tab, is_heard: mishap == :other_tab)
    :pushed_off => shelve_unfinished(tab, 50)
    :damaged => tab.store(:unsent, shelf_key, "\{")
    :removed => tab.store(:unsent, shelf_key, none)
    :storage_full => {
      tab.set_storage_full(true)
      write(tab, 3, 3)
      open_todays(tab, "Gentle")
      go_back(tab)
      tab.set_storage_full(false)
    }
  }

  wait(100ms)
  mishap is :other_tab | :unheard_tab | :storage_full
}

test "whatever befalls the saved games, every digit stays on the board and is in the next save" {
  set_time_limit(120s)
  tab = open_puzzle()
  write(tab, 8, 1)
  has_third = suffer(each(Mishap.all), tab)
  match each(Reaction.all) {
    :nothing => {}
    :undo_and_redo => for key in ["ctrl+z", "ctrl+shift+z"] { tab.press(key) }
    :start_over_and_undo => {
      start_over(tab)
      tab.click("Undo")
    }
  }

  write(tab, 9, 8)
  for _ in 0..2 {
    expect shown_on(tab, 8) == ["1"] and shown_on(tab, 9) == ["8"]
    expect shown_on(tab, 3).join("") == if has_third { "3" } else { "" }
    reload(tab)
  }
}

test "a game that the published page saved still opens with its digits and notes" {
  saved = concat([
    `{"games":[{"id":{"level":"gentle","number":1},`,
    `"totals":[17,7,24,6,3,13,3,10,4,11,19,7,14,8,19,13,15,5,19,15,14],"sheet":{"marks":`,
    `[[8,{"digit":2,"notes":{"bits":0}}],[7,{"digit":0,"notes":{"bits":528}}]]},`,
    `"percent_full":4,"is_solved":false}]}`,
  ])

  tab = open_blank_tab()
  tab.store(:local, "shelf", saved.utf8_lossy())
  visit(tab, "/")
  expect tab.is_visible("Gentle, patch 1")
  expect shown_on(tab, 8) == ["2"] and shown_on(tab, 7) == ["49"]

  // It's still there once another game has been saved.
  other = open_puzzle("/?level=gentle&patch=2")
  other.press("down")
  other.press("5")
  expect count_unfinished(other) == 2
  reload(tab)
  expect shown_on(tab, 8) == ["2"] and shown_on(tab, 7) == ["49"]
}
