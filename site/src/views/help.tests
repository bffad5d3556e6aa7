import test_tabs { css, open_tab, wait }
import ../playing { open_puzzle, shown_on, touch }

with test_tabs

test "the help opens on the rules, and the slider shrinks the tiles to points" {
  tab = open_puzzle()
  tab.click("How to play")
  expect tab.is_visible("Each stretch adds up to the total at its end.")
  tab.click("The tiling")
  tab.type("From lines to tiles", "0")
  corners = tab.attribute(css(".help polygon:first-child"), "points") else ""
  expect Set.of(corners.split(' ').list()).size == 1
  tab.click("Back to the puzzle")
  expect tab.count(css("dialog")) == 0
}

test "Shift with a digit pencils it, as the list of keys says" {
  tab = open_puzzle()
  tab.click("How to play")
  tab.click("Keys")
  expect tab.is_visible("Shift with 1 to 9") and tab.is_visible("Switch between pen and pencil")
  tab.press("escape")
  touch(tab, 8)
  for key in ["shift+1", "shift+3"] { tab.press(key) }
  expect shown_on(tab, 8) == ["13"]
}

test "help that's opened while the tiles are being laid stays open" {
  tab = open_tab("/?level=gentle&patch=1")
  expect tab.is_visible("Laying the tiles…")
  tab.click("How to play")
  wait(100ms)
  expect tab.count(css(".tile")) == 36 and tab.count(css("dialog")) == 1
}

test "the help explains pencil work, lists its keys, and fits a phone" {
  tab = open_puzzle()
  tab.resize(360, 640)
  tab.click("How to play")
  tab.click("Pencil work")
  expect tab.texts(css(".topic b")) == ["notes", "strike it out", "fades", "Fill notes", "Nudge"]
  expect not tab.overflows_horizontally(css("dialog"))
  tab.click("Keys")
  expect ["Fill notes", "Tab to it, then Enter"].all(it => tab.has_text(css(".topic"), it))
}
