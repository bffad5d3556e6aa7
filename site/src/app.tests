import test_tabs { css, open_tab, wait }
import ./playing { go_back, open_puzzle, shown_on, write }

with test_tabs

test "the first visit sets today's gentle patch, and the next carries on with the last one" {
  tab = open_puzzle("/")
  expect tab.address() == "/?level=gentle&patch=20270301"
  expect tab.is_visible("Gentle, patch 20270301")
  write(open_puzzle(), 8, 1)
  expect shown_on(open_puzzle("/"), 8) == ["1"]
}

test "a link that names no puzzle says so, and shows another" {
  tab = open_puzzle(each("/?level=gentle&patch=0", "/?level=hard&patch=5", "/?patch=x"))
  expect tab.is_visible("That link doesn't name a puzzle, so here is another.")
  expect tab.is_visible("Gentle, patch 20270301")
}

test "a fresh patch has the chosen level, and Back returns to the old one with its digits" {
  tab = open_puzzle()
  write(tab, 8, 1)
  tab.click("New puzzle")
  tab.click("Steady")
  tab.click("Fresh patch")
  wait(100ms)
  expect tab.address().starts_with("/?level=steady&patch=")
  expect tab.count(css(".tile")) > 55 and tab.count(css(".selected")) == 0
  expect tab.is_disabled("Undo")
  go_back(tab)
  expect tab.count(css(".tile")) == 36 and shown_on(tab, 8) == ["1"]
}

test "the chooser lists unfinished puzzles, and says how full they are" {
  first = open_puzzle()
  for tile in [8, 9, 7] { write(first, tile, 1) }
  first.click("New puzzle")
  first.click("Today's patch")
  wait(100ms)
  expect first.is_visible("Gentle, patch 20270301")

  // Three of the 25 tiles that aren't blocked or given are filled.
  first.click("New puzzle")
  expect first.texts(css(".unfinished small")) == ["12% full"]
  first.click("Gentle, patch 1")
  wait(100ms)
  expect shown_on(first, 9) == ["1"]
}

test "the chooser gives each level the size that level.tests holds it to" {
  tab = open_puzzle()
  tab.click("New puzzle")
  expect tab.texts(css(".levels small")).map(it => Text(it.cut_text(" tiles").0))
    == ["About 40", "About 65", "About 95", "About 125"]
}

test "keys pressed in the chooser don't reach the board, and Cancel changes nothing" {
  tab = open_puzzle()
  write(tab, 8, 1)
  tab.click("New puzzle")
  tab.click("Knotty")
  tab.press("5")
  tab.click("Cancel")
  expect tab.is_visible("Gentle, patch 1") and shown_on(tab, 8) == ["1"]
}

test "a level that's chosen while the tiles are being laid stays chosen" {
  tab = open_tab("/?level=gentle&patch=1")
  tab.click("New puzzle")
  tab.click("Steady")
  expect tab.is_visible("Laying the tiles…")
  wait(100ms)
  tab.click("Today's patch")
  expect tab.address() == "/?level=steady&patch=20270301"
}

test "a puzzle that arrives behind a dialog changes nothing in it, and doesn't move the focus" {
  (opener, choice) =
    each(("New puzzle", "Tricky"), ("How to play", "Keys"), ("How to play", "The tiling"))

  tab = open_tab("/?level=gentle&patch=1")
  tab.click(opener)
  tab.click(choice)
  expect tab.is_visible("Laying the tiles…") and tab.is_focused(choice)
  before = tab.texts(css("dialog, [aria-selected=true], dialog [aria-pressed=true]"))
  wait(100ms)
  expect tab.texts(css("dialog, [aria-selected=true], dialog [aria-pressed=true]")) == before
  expect tab.count(css(".tile")) == 36 and tab.is_focused(choice)

  // The keys reach the board once it's closed.
  tab.press("escape")
  tab.press("down")
  expect tab.count(css(".tile.selected")) == 1
}

test "the copied link opens the same puzzle" {
  tab = open_puzzle()
  tab.click("Copy link")
  wait(100ms)
  expect (tab.copied() else "").ends_with("/?level=gentle&patch=1")
}

test "clicking and typing at random never breaks the page" {
  set_time_limit(120s)
  tab = open_puzzle()
  write(tab, 8, 1)
  tab.run_random_steps(60)
}

test "the example in README.md works as it's shown" {
  tab = open_puzzle("/?level=gentle&patch=1")
  tab.click(css(".total.family-green", text: "7"))
  expect tab.texts(css(".stretch-name")) == ["7 in 2, green", "8 in 2, blue"]
  tab.press("1")
  expect tab.texts(css(".progress")) == ["Complete", "7 to go in 1 tile"]
  write(tab, 26, 7)
  expect tab.texts(css(".total.met")) == ["7", "8"]
}
