import test_tabs { css }
import ../playing { answer, open_puzzle, shown_on, tiles_that_are, touch, write }

with test_tabs

test "a nudge points to a tile, explains it when asked, and can write it in" {
  // Green 7 has a given 6, which leaves 1 for its other tile.
  tab = open_puzzle()
  tab.click("Nudge")
  expect tiles_that_are(tab, "selected") == [18] and shown_on(tab, 18) == ["A"]
  expect tab.texts(css(".nudge .stretch-name")) == ["7 in 2, green"]
  expect tab.texts(css(".total.cited")) == ["7"] and tab.count(css(".finding")) == 0
  tab.click("Show me how")
  expect tab.texts(css(".finding")) == ["A is 1"]

  touch(tab, 8)
  tab.click("Pencil")
  tab.click("Write 1 on A")
  expect shown_on(tab, 18) == ["1"] and shown_on(tab, 8).is_empty()
  expect tab.count(css(".nudge")) == 0
}

test "a nudge finds a wrong digit that breaks no rule yet" {
  tab = open_puzzle()
  write(tab, 9, 9)
  write(tab, 11, answer[11])
  expect tab.count(css(".broken")) == 0
  tab.press("n")
  expect tab.count(css("#bead-9.nudged")) == 1 and tab.count(css(".nudged")) == 1
  tab.click("Erase it")
  expect shown_on(tab, 9).is_empty() and shown_on(tab, 11) == ["2"]
}

test "a nudge stays while notes are made, and goes when any digit changes" {
  tab = open_puzzle()
  write(tab, 8, 2)
  tab.click("Nudge")
  tab.press("p")
  write(tab, 7, 8)
  expect tab.is_visible("Show me how")
  tab.click("Undo")
  tab.click("Undo")
  expect not tab.is_visible("Show me how")
}

test "asking twice explains, and a dismissed nudge starts again from the pointer" {
  tab = open_puzzle()
  tab.press("n")
  tab.press("n")
  expect tab.is_visible("Write 1 on A")
  tab.click("Dismiss the nudge")
  expect shown_on(tab, 18).is_empty()
  tab.click("Nudge")
  expect tab.is_visible("Show me how")
}

test "a longer explanation letters each tile that it speaks of, on the board too" {
  set_time_limit(120s)
  tab = open_puzzle("/?level=steady&patch=1")
  for _ in 0..40 {
    tab.press("n")
    expect tab.texts(css(".letter")) == ["A"]
    tab.press("n")
    if tab.count(css(".nudge li")) > 2 { break }
    tab.click(css(".nudge > button:last-child"))
  }

  spoken_of = Set.of(tab.texts(css(".finding b"))).keys().sorted()
  expect spoken_of.size > 1 and tab.texts(css(".letter")).sorted() == spoken_of
}

test "a wrong digit is told apart from the right one that it repeats" {
  tab = open_puzzle()
  write(tab, 18, 6)
  tab.press("n")
  expect tab.count(css(".repeated")) == 2
  expect tab.texts(css(".nudge p")) == ["The 6 on tile A isn't part of the solution."]
  expect shown_on(tab, 18) == ["6", "A"] and shown_on(tab, 25) == ["6"]
}
