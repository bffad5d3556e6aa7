import test_tabs { css }
import ../playing { open_puzzle, place_of, tiles_that_are, touch }

with test_tabs

test "the board shows its blocked tiles, given digits and totals" {
  tab = open_puzzle()
  expect tab.count(css(".tile")) == 36
  expect tiles_that_are(tab, "blocked") == [5, 13, 14, 15, 24, 30, 33]
  expect tab.texts(css(".bead.given")) == ["5", "6", "3", "3"]
  expect tab.texts(css(".total.family-rose")) == ["17", "7", "24", "6"]
  expect tab.texts(css(".total.family-violet")) == ["5", "19", "15", "14"]
  expect tab.count(css(".band")) == 21
}

test "touching a tile lights both its ribbons from rim to rim, and its stretches more brightly" {
  tab = open_puzzle()
  expect tiles_that_are(tab, "lit").is_empty()
  touch(tab, 8)
  expect tiles_that_are(tab, "lit") == [0, 1, 4, 8, 10, 13, 14, 17, 18, 22, 26, 30, 33]
  expect tiles_that_are(tab, "lit.family-blue") == [0, 4, 10, 14, 18, 26]
  expect tiles_that_are(tab, "in-stretch") == [0, 1, 4, 8, 10]
  expect tab.texts(css(".total.lit")) == ["3", "19"]
  expect tab.count(css(".thread")) == 2
}

test "a blocked tile has two ribbons too, but no stretch" {
  tab = open_puzzle()
  touch(tab, 15)
  expect tiles_that_are(tab, "lit") == [0, 6, 7, 11, 12, 15, 19, 20, 27, 28, 34]
  expect tiles_that_are(tab, "in-stretch").is_empty()
}

test "touching a total lights its stretch" {
  tab = open_puzzle()
  tab.click(css("#total-10"))
  expect [16, 23, 28, 27].all(tile => tiles_that_are(tab, "in-stretch").has(tile))
}

test "a band starts at its own total, and passes through the middle of each of its tiles" {
  tab = open_puzzle()
  path = tab.attribute(css("#band-14"), "d") else ""
  expect path.starts_with("M{place_of(tab, "#total-14")} ")
  stops = path.split_text(" Q").list()[1..].map(bend => Text(bend.cut(' ').1 else ""))
  middles = [10, 8, 4, 0].map(tile => place_of(tab, "#bead-{tile}"))
  expect stops == middles or stops == middles.reversed()
}

test "a lit ribbon's thread passes through each of its open tiles, beyond the stretch too" {
  tab = open_puzzle()
  touch(tab, 8)
  path = tab.attribute(css(".thread.family-blue"), "d") else ""
  expect [26, 18, 10, 8, 4, 0].all(tile => path.contains(" {place_of(tab, "#bead-{tile}")} "))
}
