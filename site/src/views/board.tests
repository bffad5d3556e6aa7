import test_tabs { BrowserTab, css }
import ../playing { open_puzzle, tiles_that_are, touch }

with test_tabs

test "the board shows its blocked tiles, given digits and totals" {
  tab = open_puzzle()
  expect tab.count(css(".tile")) == 39
  expect tiles_that_are(tab, "blocked") == [0, 1, 9, 15, 16, 27, 31, 36]
  expect tab.texts(css(".bead.given")) == ["9", "6", "6", "7", "9"]
  expect tab.texts(css(".total.family-rose")) == ["11", "16", "14", "23"]
  expect tab.texts(css(".total.family-violet")) == ["18", "13", "11", "22"]
  expect tab.count(css(".band")) == 20
}

test "touching a tile lights both its ribbons from rim to rim, and its stretches more brightly" {
  tab = open_puzzle()
  expect tiles_that_are(tab, "lit").is_empty()
  touch(tab, 8)
  expect tiles_that_are(tab, "lit") == [0, 4, 7, 8, 9, 10, 11, 12, 13, 16, 21, 29, 33]
  expect tiles_that_are(tab, "lit.family-gold") == [0, 4, 16, 21, 29, 33]
  expect tiles_that_are(tab, "in-stretch") == [4, 7, 8, 10, 13]
  expect tab.texts(css(".total.lit")) == ["16", "4"]
  expect tab.count(css(".thread")) == 2
}

test "a blocked tile has two ribbons too, but no stretch" {
  tab = open_puzzle()
  touch(tab, 36)
  expect tiles_that_are(tab, "lit") == [6, 13, 22, 30, 33, 36, 37, 38]
  expect tiles_that_are(tab, "in-stretch").is_empty()
}

test "touching a total lights its stretch" {
  tab = open_puzzle()
  tab.click(css("#total-8"))
  expect [3, 5, 11, 14].all(tile => tiles_that_are(tab, "in-stretch").has(tile))
}

test "a band starts at its own total, and passes through the middle of each of its tiles" {
  tab = open_puzzle()
  path = tab.attribute(css("#band-1"), "d") else ""
  expect path.starts_with("M{place_of(tab, "#total-1")} ")
  stops = path.split_text(" Q").list()[1..].map(bend => Text(bend.cut(' ').1 else ""))
  middles = [7, 8, 10, 13].map(tile => place_of(tab, "#bead-{tile}"))
  expect stops == middles or stops == middles.reversed()
}

fn place_of(tab: BrowserTab, id: Str) -> Text {
  transform = tab.attribute(css(id), "transform") else ""
  transform.replace("translate(", "").replace(")", "").replace(" ", ",")
}
