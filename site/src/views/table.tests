import test_tabs { BrowserTab, css, wait }
import ../playing {
  open_puzzle, place_of, reload, shown_on, start_over, tiles_that_are, touch, write,
}

with test_tabs

test "a digit goes on the selected tile, from the keypad or the keyboard" {
  tab = open_puzzle()
  expect tab.is_disabled("7")
  touch(tab, 8)
  tab.click("7")
  expect shown_on(tab, 8) == ["7"]
  tab.press("3")
  tab.press("3")
  expect shown_on(tab, 8) == ["3"]
  expect tab.attribute(css("#tile-8"), "aria-label") == "Tile 9, 3"
  tab.press("backspace")
  expect shown_on(tab, 8).is_empty()
}

test "a given or a blocked tile takes no digit" {
  tab = open_puzzle()
  write(tab, 25, 2)
  tab.press("delete")
  expect shown_on(tab, 25) == ["6"] and tab.is_disabled("Erase")
  write(tab, 15, 2)
  expect shown_on(tab, 15).is_empty() and tab.is_disabled("Undo")
}

test "0 writes nothing, and nor does a digit with Ctrl or Alt" {
  tab = open_puzzle()
  touch(tab, 0)
  for key in ["0", "ctrl+5", "alt+5"] { tab.press(key) }
  expect [0, 4, 5].map(tile => tab.name_of(css("#tile-{tile}")))
    == ["Tile 1, empty", "Tile 5, given 5", "Tile 6, blocked"]
}

test "a click on an empty corner of the board's frame puts out the lit ribbons" {
  tab = open_puzzle()
  touch(tab, 0)
  expect tiles_that_are(tab, "selected") == [0]
  corner = tab.bounding_box(css("#board > rect"))
  stage = tab.bounding_box(css(".stage"))
  tab.point_at(css(".stage"), corner.x - stage.x + 5.0, corner.y - stage.y + 5.0)
  tab.pointer_down()
  tab.pointer_up()
  expect tab.count(css(".selected, .lit")) == 0
  expect tab.is_visible("Touch a tile to light its two ribbons")
}

test "the pencil makes notes, and a second press takes one away" {
  tab = open_puzzle()
  touch(tab, 8)
  tab.press("p")
  for digit in ["9", "1", "5", "3", "7", "5"] { tab.click(digit) }
  expect shown_on(tab, 8) == ["13", "79"]
  expect tab.texts(css(".keypad [aria-pressed=true]")) == ["1", "3", "7", "9"]
  tab.click("Pencil")
  write(tab, 10, 9)
  expect shown_on(tab, 10) == ["9"] and shown_on(tab, 8) == ["137"]
}

test "a note on a filled tile is ignored, and leaves nothing to undo" {
  tab = open_puzzle()
  touch(tab, 0)
  for key in ["shift+8", "shift+9", "9", "p", "3", "p", "shift+3"] { tab.press(key) }
  expect tab.attribute(css("#tile-0"), "aria-label") == "Tile 1, 9"
  tab.click("Undo")
  expect shown_on(tab, 0) == ["89"]

  // Nor does it cost a move that could be redone.
  tab.click("Redo")
  tab.press("5")
  tab.click("Undo")
  tab.press("shift+3")
  tab.click("Redo")
  expect shown_on(tab, 0) == ["5"]
}

test "with the pencil on a filled tile, the keypad's digits are unavailable until it's erased" {
  tab = open_puzzle()
  touch(tab, 0)
  for key in ["shift+8", "9"] { tab.press(key) }
  expect tab.count(css(".keypad :disabled")) == 0
  tab.click("Pencil")
  expect tab.texts(css(".keypad :disabled")).join("") == "123456789"
  expect tab.count(css(".keypad [aria-pressed=true]")) == 0
  tab.click("Erase")
  expect shown_on(tab, 0) == ["8"] and tab.count(css(".keypad :disabled")) == 0
  expect tab.texts(css(".keypad [aria-pressed=true]")) == ["8"]
}

test "undo and redo go a move at a time, and bring back the notes that a digit rubbed out" {
  tab = open_puzzle()
  touch(tab, 8)
  tab.press("p")
  tab.press("1")
  tab.press("p")
  write(tab, 10, 1)
  write(tab, 10, 1)
  tab.press("ctrl+z")
  expect shown_on(tab, 10).is_empty() and shown_on(tab, 8) == ["1"]
  tab.click("Redo")
  expect shown_on(tab, 10) == ["1"] and shown_on(tab, 8).is_empty() and tab.is_disabled("Redo")
}

test "a total is marked when it's met or out of reach, and so is a repeated digit" {
  tab = open_puzzle()
  write(tab, 1, 1)
  write(tab, 8, 2)
  expect tab.texts(css(".total.met")) == ["3"] and tab.count(css(".total.broken")) == 0
  write(tab, 10, 2)
  expect tab.texts(css(".total.broken")) == ["19"]
  expect tab.count(css(".repeated")) == 2 and tab.count(css("#bead-8.repeated")) == 1
}

test "the arrows move the selection, and Escape clears it" {
  tab = open_puzzle()
  tab.press("down")
  first = tiles_that_are(tab, "selected")
  tab.press("left")
  expect first.size == 1 and tiles_that_are(tab, "selected") != first
  tab.press("escape")
  expect tiles_that_are(tab, "lit").is_empty()
}

test "each arrow key moves its own way" {
  (key, dx, dy) = each(("up", 0, -1), ("down", 0, 1), ("left", -1, 0), ("right", 1, 0))
  tab = open_puzzle()
  tab.press(key)
  (x, y) = selected_place(tab)
  tab.press(key)
  (new_x, new_y) = selected_place(tab)
  expect (new_x - x) * dx + (new_y - y) * dy > 300
}

fn selected_place(tab: BrowserTab) -> (Int, Int) {
  place = place_of(tab, "#bead-{tiles_that_are(tab, "selected")[0]}")
  [x, y] = place.split(',').list().filter_map(part => part.to_int()) else panic("not a point")
  (x, y)
}

test "a held digit is penciled once, and the keys undo and redo it" {
  tab = open_puzzle()
  touch(tab, 8)
  tab.press("p")
  tab.key_down("2")
  for _ in 0..each(1, 2) { tab.key_repeat("2") }
  tab.key_up("2")
  expect shown_on(tab, 8) == ["2"]
  tab.press("ctrl+z")
  expect shown_on(tab, 8).is_empty()
  tab.press("ctrl+shift+z")
  expect shown_on(tab, 8) == ["2"]
}

test "the keys still work when nothing has the focus" {
  tab = open_puzzle()
  write(tab, 8, 5)
  tab.click("Undo")
  tab.click(css("h1"))
  tab.press("6")
  expect shown_on(tab, 8) == ["6"]
}

test "Start over asks first, and Undo brings back a board that it has cleared" {
  tab = open_puzzle()
  write(tab, 8, 2)
  tab.click("Start over")
  expect tab.texts(css("dialog button")) == ["Keep my work", "Start over"]
  expect tab.is_focused("Keep my work")
  tab.press("5")
  tab.press(each("escape", "enter"))
  expect tab.count(css("dialog")) == 0 and shown_on(tab, 8) == ["2"]
  reload(tab)
  expect shown_on(tab, 8) == ["2"]
  start_over(tab)
  expect shown_on(tab, 8).is_empty() and tab.count(css("dialog, .toast")) == 0
  tab.press("ctrl+z")
  expect shown_on(tab, 8) == ["2"]
}

test "while Start over is asking, no key changes the board, wherever the player has clicked" {
  set_time_limit(120s)
  tab = open_puzzle()
  touch(tab, 9)
  for key in ["shift+1", "8", "ctrl+z"] { tab.press(key) }
  tab.click("Start over")
  match each("nowhere", "inside", "outside") {
    "inside" => tab.click(css("dialog h2"))
    "outside" => {
      tab.point_at(css("dialog"), -50.0, -50.0)
      tab.pointer_down()
      tab.pointer_up()
    }
    else => {}
  }

  for key in "5 shift+3 backspace delete ctrl+z ctrl+shift+z p n f left tab 5 tab 5".split(' ') {
    tab.press(key)
    expect tab.attribute(css("#tile-9"), "aria-label") == "Tile 10, notes 1"
    expect shown_on(tab, 2).is_empty()
    expect tab.count(css("dialog")) == 1 and tab.count(css("#tile-9.selected")) == 1
  }

  tab.click("Keep my work")
  expect shown_on(tab, 9) == ["1"] and tab.count(css(".nudge, .tools [aria-pressed=true]")) == 0
}

test "a second tap in the same place doesn't confirm Start over" {
  set_time_limit(120s)
  tab = open_puzzle()
  write(tab, 8, 2)
  (width, height) = each((360, 640), (390, 760), (667, 375), (834, 1194))
  tab.resize(width, height)
  opener = tab.bounding_box("Start over")
  tab.click("Start over")
  wait(1s)
  expect not tab.bounding_box(css("dialog button", text: "Start over")).overlaps(opener)
}
