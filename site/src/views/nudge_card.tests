import test_tabs { css }
import ../playing { answer, open_puzzle, shown_on, tiles_that_are, touch, write }

with test_tabs

test "a nudge points to a tile, explains it when asked, and can write it in" {
  // Blue 16 has a given 9, which leaves 7 for its other tile.
  tab = open_puzzle()
  tab.click("Nudge")
  expect tiles_that_are(tab, "selected") == [23] and shown_on(tab, 23) == ["A"]
  expect tab.texts(css(".nudge .stretch-name")) == ["16 in 2, blue"]
  expect tab.texts(css(".total.cited")) == ["16"] and tab.count(css(".finding")) == 0
  tab.click("Show me how")
  expect tab.texts(css(".finding")) == ["A is 7"]

  touch(tab, 8)
  tab.click("Pencil")
  tab.click("Write 7 on A")
  expect shown_on(tab, 23) == ["7"] and shown_on(tab, 8).is_empty()
  expect tab.count(css(".nudge")) == 0
}

test "a nudge finds a wrong digit that breaks no rule yet" {
  tab = open_puzzle()
  write(tab, 7, 7)
  write(tab, 11, answer[11])
  expect tab.count(css(".broken")) == 0
  tab.press("n")
  expect tab.count(css("#bead-7.nudged")) == 1 and tab.count(css(".nudged")) == 1
  tab.click("Erase it")
  expect shown_on(tab, 7).is_empty() and shown_on(tab, 11) == ["2"]
}

test "a nudge stays while notes are made, and goes when any digit changes" {
  tab = open_puzzle()
  write(tab, 8, 1)
  tab.click("Nudge")
  tab.press("p")
  write(tab, 7, 8)
  expect tab.is_visible("Show me how")
  tab.click("Undo")
  tab.click("Undo")
  expect not tab.is_visible("Show me how")
}

test "asking twice explains, and a dismissed nudge starts again from the pointer" {
  tab = open_puzzle()
  tab.press("n")
  tab.press("n")
  expect tab.is_visible("Write 7 on A")
  tab.click("Dismiss the nudge")
  expect shown_on(tab, 23).is_empty()
  tab.click("Nudge")
  expect tab.is_visible("Show me how")
}
