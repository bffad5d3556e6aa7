import test_tabs { BrowserTab, css }
import ../playing { open_puzzle, touch, write }

with test_tabs

fn listed(tab: BrowserTab, family: Str) -> List<Text> {
  tab.texts(css(".stretch.family-{family} li")).map(set => set.replace(" ", ""))
}

test "a tile's cards name its two stretches and list their combinations" {
  tab = open_puzzle()
  expect tab.is_visible("Touch a tile to light its two ribbons")
  touch(tab, 8)
  expect tab.texts(css(".stretch-name")) == ["16 in 4, rose", "4 in 2, gold"]
  expect tab.texts(css(".progress")) == ["16 to go in 4 tiles", "4 to go in 2 tiles"]
  expect listed(tab, "gold") == ["13"]
  expect listed(tab, "rose") == ["1249", "1258", "1267", "1348", "1357", "1456", "2347", "2356"]
}

test "the list shrinks as digits are placed in a stretch, and across it" {
  tab = open_puzzle()
  write(tab, 7, 8)
  expect listed(tab, "rose") == ["1258", "1348"]
  expect tab.texts(css(".stretch.family-rose .placed")) == ["8", "8"]
  expect tab.texts(css(".progress")) == ["8 to go in 3 tiles", "3 to go in 1 tile"]

  // With a 6 given at 28 and a 7 at 30, rose 23 needs 1 and 9, or 2 and 8. The 9 can't go at 29
  // once gold 24 has one, nor at 25 once blue 14 has.
  touch(tab, 29)
  expect listed(tab, "rose") == ["1679", "2678"]
  write(tab, 21, 9)
  touch(tab, 29)
  expect listed(tab, "rose") == ["2678"]
}

test "a card says when its stretch is complete, and when it can't be" {
  tab = open_puzzle()
  write(tab, 23, 7)
  expect tab.texts(css(".progress")) == ["7 to go in 2 tiles", "Complete"]
  write(tab, 23, 6)
  expect tab.texts(css(".progress")) == ["8 to go in 2 tiles", "Can't be made"]
  expect listed(tab, "blue").is_empty()
  expect tab.is_visible("No combination fits the digits in and across this stretch.")
}

test "a blocked tile says so" {
  tab = open_puzzle()
  touch(tab, 16)
  expect tab.is_visible("This tile is blocked")
}

test "the combinations can be hidden, and stay hidden" {
  tab = open_puzzle()
  tab.click("List the combinations that remain")
  again = open_puzzle()
  touch(again, 8)
  expect listed(again, "gold").is_empty() and again.is_visible("4 to go in 2 tiles")
  again.click("List the combinations that remain")
  expect listed(again, "gold") == ["13"]
}
