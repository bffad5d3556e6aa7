import test_tabs { BrowserTab, css }
import ../playing { open_puzzle, touch, write }

with test_tabs

fn listed(tab: BrowserTab, family: Str) -> List<Text> {
  tab.texts(css(".stretch.family-{family} li")).map(set => set.replace(" ", ""))
}

test "a tile's cards name its two stretches and list their combinations" {
  tab = open_puzzle()
  expect tab.is_visible("Touch a tile to light its two ribbons")
  touch(tab, 8)
  expect tab.texts(css(".stretch-name")) == ["3 in 2, gold", "19 in 4, blue"]
  expect tab.texts(css(".progress")) == ["3 to go in 2 tiles", "14 to go in 3 tiles"]
  expect listed(tab, "gold") == ["12"]
  expect listed(tab, "blue") == ["1459", "1567", "2359", "2458", "3457"]
}

test "the list shrinks as digits are placed in a stretch, and across it" {
  tab = open_puzzle()
  write(tab, 0, 9)
  expect listed(tab, "blue") == ["1459", "2359"]
  expect tab.texts(css(".stretch.family-blue .placed")) == ["5", "9", "5", "9"]
  expect tab.texts(css(".progress")) == ["5 to go in 2 tiles", "10 to go in 2 tiles"]

  // Gold 13 can't have a 6 at tile 22, since rose 24 is given one, nor at 17 once violet 15 has
  // one.
  touch(tab, 17)
  expect listed(tab, "gold") == ["49", "58", "67"]
  write(tab, 29, 6)
  touch(tab, 17)
  expect listed(tab, "gold") == ["49", "58"]
}

test "a card says when its stretch is complete, and when it can't be" {
  tab = open_puzzle()
  write(tab, 18, 1)
  expect tab.texts(css(".progress")) == ["Complete", "7 to go in 1 tile"]
  write(tab, 18, 2)
  expect tab.texts(css(".progress")) == ["Can't be made", "6 to go in 1 tile"]
  expect listed(tab, "green").is_empty()
  expect tab.is_visible("No combination fits the digits in and across this stretch.")
}

test "a blocked tile says so" {
  tab = open_puzzle()
  touch(tab, 15)
  expect tab.is_visible("This tile is blocked")
}

test "the combinations can be hidden, and stay hidden" {
  tab = open_puzzle()
  tab.click("List the combinations that remain")
  again = open_puzzle()
  touch(again, 8)
  expect listed(again, "gold").is_empty() and again.is_visible("3 to go in 2 tiles")
  again.click("List the combinations that remain")
  expect listed(again, "gold") == ["12"]
}
