import test_tabs { css }
import ../playing { notes_on, open_puzzle, pencil, shown_on, start_over, strike, touch, write }

with test_tabs

test "Fill notes gives every empty tile notes, and a second press leaves nothing new to undo" {
  tab = open_puzzle()
  tab.click("Fill notes")
  expect tab.count(css(".tile[aria-label*=notes]")) == 25
  expect tab.count(css(".bead:not(.given) .digit")) == 0
  expect [2, 3, 9, 26, 0].map(tile => notes_on(tab, tile)) == ["6", "13", "5689", "1357", "2346789"]
  tab.click("Fill notes")
  tab.click("Undo")
  expect tab.count(css(".notes")) == 0 and tab.is_disabled("Undo")
}

test "F leaves digits and notes alone, and goes by the digits but not by other tiles' notes" {
  tab = open_puzzle()
  write(tab, 8, 2)
  pencil(tab, 9, "18")
  tab.press("f")
  expect shown_on(tab, 8) == ["2"]
  expect [9, 1, 0, 10].map(tile => notes_on(tab, tile)) == ["18", "1", "3489", "3489"]
}

test "Fill notes leaves out struck combinations, and a tile stays bare if none is left" {
  set_time_limit(120s)
  tab = open_puzzle()
  touch(tab, 9)
  for combination in ["29", "56"] { strike(tab, "green", combination) }
  tab.click("Fill notes")
  expect notes_on(tab, 9) == "8" and notes_on(tab, 10) == "3478"
  start_over(tab)
  for combination in ["29", "38", "47", "56"] { strike(tab, "green", combination) }
  tab.click("Fill notes")
  expect [9, 10, 2].map(tile => notes_on(tab, tile)) == ["", "", "6"]
  expect tab.count(css(".broken")) == 0
}

test "strikes count for Fill notes while the list is switched off" {
  tab = open_puzzle()
  touch(tab, 9)
  strike(tab, "green", "29")
  tab.click("List the combinations that remain")
  tab.press("f")
  expect notes_on(tab, 9) == "568"
}
