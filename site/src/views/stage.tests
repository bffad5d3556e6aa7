// Zooming and panning the board, and keeping the selection in sight. A nudge's tile is followed in
// asking.tests.
import test_tabs { BrowserTab, css, wait }
import ../playing { is_in_window, open_puzzle, tiles_that_are, zoom_in }

with test_tabs

test "dragging the zoomed board pans it, and selects nothing" {
  tab = open_puzzle()
  zoom_in(tab, 1)
  before = tab.bounding_box(css("#bead-20"))
  tab.drag(css("#tile-20"), css("#tile-19"))
  wait(1s)
  expect tab.bounding_box(css("#bead-20")) != before
  expect tiles_that_are(tab, "selected").is_empty()
}

fn has_middle_in_sight(tab: BrowserTab, target: Str) -> Bool {
  (box, stage) = (tab.bounding_box(css(target)), tab.bounding_box(css(".stage")))
  0.0 < box.x + box.width / 2.0 - stage.x < stage.width
    and 0.0 < box.y + box.height / 2.0 - stage.y < stage.height
}

test "the zoomed board follows the arrows, and only moves for a tile whose middle is out of sight" {
  set_time_limit(120s)
  tab = open_puzzle()
  tab.press("down")
  zoom_in(tab, 2)
  var moves = 0
  for key in ["up", "up", "up", "left", "down", "down", "down", "right", "right"] {
    before = tab.bounding_box(css("#board"))
    in_sight = tiles_that_are(tab, "tile").filter(it => has_middle_in_sight(tab, "#tile-{it}"))
    tab.press(key)
    wait(1s)
    has_moved = tab.bounding_box(css("#board")) != before
    expect has_middle_in_sight(tab, ".tile.selected")
    expect has_moved == not in_sight.has(tiles_that_are(tab, "selected")[0])
    if has_moved { moves += 1 }
  }

  expect 0 < moves < 9
}

test "a window that's lower than the patch scrolls to follow the arrows" {
  set_time_limit(120s)
  tab = open_puzzle()
  tab.resize(each(320, 900), 180)
  for key in ["down", "up"] {
    for _ in 0..5 {
      tab.press(key)
      expect is_in_window(tab, ".tile.selected", 180)
    }
  }
}
