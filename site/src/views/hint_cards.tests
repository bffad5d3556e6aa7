import test_tabs { css, wait }
import ../playing { listed, open_puzzle, pencil, reload, start_over, strike, touch, write }

with test_tabs

test "a tile's cards name its two stretches and list their combinations" {
  tab = open_puzzle()
  expect tab.is_visible("Touch a tile to light its two ribbons")
  touch(tab, 8)
  expect tab.texts(css(".stretch-name")) == ["3 in 2, gold", "19 in 4, blue"]
  expect tab.texts(css(".progress")) == ["3 to go in 2 tiles", "14 to go in 3 tiles"]
  expect listed(tab, "gold") == ["12"]
  expect listed(tab, "blue") == ["1459", "1567", "2359", "2458", "3457"]
}

test "the list shrinks as digits are placed in a stretch, and across it" {
  tab = open_puzzle()
  write(tab, 0, 9)
  expect listed(tab, "blue") == ["1459", "2359"]
  expect tab.texts(css(".stretch.family-blue .placed")) == ["5", "9", "5", "9"]
  expect tab.texts(css(".progress")) == ["5 to go in 2 tiles", "10 to go in 2 tiles"]

  // Gold 13 can't have a 6 at tile 22, since rose 24 is given one, nor at 17 once violet 15 has
  // one.
  touch(tab, 17)
  expect listed(tab, "gold") == ["49", "58", "67"]
  write(tab, 29, 6)
  touch(tab, 17)
  expect listed(tab, "gold") == ["49", "58"]
}

test "a card says when its stretch is complete, and when it can't be" {
  tab = open_puzzle()
  write(tab, 18, 1)
  expect tab.texts(css(".progress")) == ["Complete", "7 to go in 1 tile"]
  write(tab, 18, 2)
  expect tab.texts(css(".progress")) == ["Can't be made", "6 to go in 1 tile"]
  expect listed(tab, "green").is_empty()
  expect tab.is_visible("No combination fits the digits in and across this stretch.")
}

test "a blocked tile says so" {
  tab = open_puzzle()
  touch(tab, 15)
  expect tab.is_visible("This tile is blocked")
}

test "the combinations can be hidden, and stay hidden" {
  tab = open_puzzle()
  tab.click("List the combinations that remain")
  again = open_puzzle()
  touch(again, 8)
  expect listed(again, "gold").is_empty() and again.is_visible("3 to go in 2 tiles")
  again.click("List the combinations that remain")
  expect listed(again, "gold") == ["12"]
}

test "a strike is saved as work, outlasts a digit that hides it, and goes with Start over" {
  set_time_limit(120s)
  tab = open_puzzle()
  touch(tab, 9)
  strike(tab, "green", "29")
  reload(tab)
  touch(tab, 10)
  expect listed(tab, "green", only: ".struck") == ["29"]
  tab.click("New puzzle")
  expect tab.texts(css(".unfinished button")) == ["Gentle, patch 1"]
  tab.click("Cancel")
  write(tab, 9, 8)
  expect listed(tab, "green") == ["38"]
  tab.press("backspace")
  expect listed(tab, "green") == ["29", "38", "47", "56"]
  expect listed(tab, "green", only: ".struck") == ["29"]
  start_over(tab)
  expect listed(tab, "green", only: ".struck").is_empty() and tab.is_disabled("Start over")
  tab.click("Undo")
  expect listed(tab, "green", only: ".struck") == ["29"]
}

test "Enter and Space strike and restore from a given tile, and each is one move" {
  set_time_limit(120s)
  tab = open_puzzle()
  touch(tab, 4)
  tab.focus("1 4 5 9")
  for key in ["tab", "enter"] { tab.press(key) }
  expect tab.is_focused("1 5 6 7, struck out")
  expect listed(tab, "blue", only: "[aria-pressed=true]") == ["1567"]
  tab.press("space")
  expect tab.is_focused("1 5 6 7") and tab.is_disabled("Start over")
  tab.click("Undo")
  expect listed(tab, "blue", only: ".struck") == ["1567"]
  tab.click("Redo")
  expect listed(tab, "blue", only: ".struck").is_empty()
}

test "a strike belongs to one stretch, shows in another tab, and is kept while the list is off" {
  set_time_limit(120s)
  (tab, other) = (open_puzzle(), open_puzzle())

  // Tiles 8 and 7 are in the two gold 3s.
  touch(tab, 8)
  strike(tab, "gold", "12")
  for _ in 0..2 { tab.click("List the combinations that remain") }
  wait(100ms)
  for it in [tab, other] {
    touch(it, 1)
    expect listed(it, "gold", only: ".struck") == ["12"] and it.count(css(".broken")) == 0
    touch(it, 7)
    expect listed(it, "gold", only: ":not(.struck)") == ["12"]
  }
}

test "a combination that the notes rule out fades, stays listed, and can still be struck" {
  set_time_limit(120s)
  tab = open_puzzle()
  pencil(tab, 0, "39")
  expect listed(tab, "blue") == ["1459", "1567", "2359", "2458", "3457"]
  expect listed(tab, "blue", only: ".faded") == ["1567", "2458"]
  pencil(tab, 10, "39")
  expect listed(tab, "blue") == ["1459", "1567", "2359", "2458", "3457"]
  expect listed(tab, "blue", only: ":not(.faded)") == ["2359"]
  expect listed(tab, "green", only: ".faded") == ["47", "56"]
  strike(tab, "green", "47")
  expect ["2 9", "4 7, struck out", "5 6, ruled out by your notes"].all(it => tab.is_visible(it))
}

test "notes under a digit fade nothing" {
  tab = open_puzzle()
  pencil(tab, 9, "2")
  expect listed(tab, "green", only: ".faded") == ["38", "47", "56"]
  tab.press("8")
  expect listed(tab, "green", only: ":not(.faded)") == ["38"]
}
