import test_tabs { BrowserTab, css, wait }
import ../playing { answer, open_puzzle, shown_on, write }

with test_tabs

const cheer = "Every stretch adds up"

fn fill_all_but(tab: BrowserTab, last: Int) {
  for tile, digit in answer {
    if digit != 0 and tile != last { write(tab, tile, digit) }
  }
}

test "only the right last digit finishes the puzzle, which then stays finished" {
  set_time_limit(120s)
  tab = open_puzzle()
  fill_all_but(tab, 8)
  write(tab, 8, 1)
  expect not tab.is_visible(cheer) and tab.texts(css(".total.broken")) == ["3", "19"]
  write(tab, 8, 2)
  expect tab.is_visible(cheer) and tab.count(css(".board.solved .total.met")) == 21
  expect tab.is_visible("You solved 21 stretches, on 12 ribbons, across 36 tiles.")

  // A stray key doesn't spoil it.
  write(tab, 8, 5)
  expect shown_on(tab, 8) == ["2"] and tab.is_disabled("Nudge")
  expect tab.is_disabled("Fill notes") and tab.count(css(".combination")) == 0
  tab.reload()
  wait(100ms)
  expect tab.is_visible(cheer)
  expect open_puzzle("/").is_visible("Gentle, patch 20270301")
}

test "nudges alone finish a puzzle, and the next level is offered" {
  set_time_limit(120s)
  tab = open_puzzle()
  for _ in 0..25 {
    tab.click("Nudge")
    tab.click("Show me how")
    tab.click(css(".nudge > button:last-child"))
  }

  tab.click("Undo")
  expect not tab.is_visible(cheer)
  tab.click("Redo")
  tab.click("Try Steady")
  wait(100ms)
  expect tab.address().starts_with("/?level=steady&patch=") and not tab.is_visible(cheer)
}
