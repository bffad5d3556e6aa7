// What comes into sight when a nudge is asked for.
import test_tabs { BrowserTab, css, wait }
import ../playing { is_in_sight, open_puzzle }

with test_tabs

fn zoom_in(tab: BrowserTab, times: Int) {
  for _ in 0..times {
    tab.click("Zoom in")
    wait(1s)
  }
}

fn ask(tab: BrowserTab) {
  tab.click("Nudge")
  wait(1s)
}

fn scroll_advice_to_end(tab: BrowserTab) {
  tab.scroll_by(css(".advice"), 0.0, 2000.0)
  wait(1s)
}

// Drags the board this far, from the middle of its frame.
fn pan(tab: BrowserTab, across: F64, down: F64) {
  frame = tab.bounding_box(css(".stage"))
  (x, y) = (frame.width / 2.0, frame.height / 2.0)
  tab.point_at(css(".stage"), x, y)
  tab.pointer_down()
  tab.point_at(css(".stage"), x + across, y + down)
  wait(1s)
  tab.pointer_up()
  wait(1s)
}

test "asking again brings the reasoning into sight, and until then the advice stays put" {
  set_time_limit(120s)
  tab = open_puzzle("/?level=knotty&patch=1")
  tab.resize(390, 664)
  ask(tab)
  for _ in 0..2 {
    scroll_advice_to_end(tab)
    scrolled = tab.bounding_box(css(".nudge"))
    wait(5s)
    expect tab.bounding_box(css(".nudge")) == scrolled
    expect scrolled.y < tab.bounding_box(css(".advice")).y
    ask(tab)
    expect tab.texts(css(".finding")) == ["A is 7"] and is_in_sight(tab, ".finding", ".advice")
  }
}

test "asking again brings tile A back into sight, and leaves the board zoomed as it was" {
  set_time_limit(120s)
  tab = open_puzzle("/?level=knotty&patch=1")
  tab.resize(390, 664)
  zoom_in(tab, 2)
  expect tab.is_disabled("Zoom in")  // So a third press would change nothing.
  width = tab.bounding_box(css("#board")).width
  ask(tab)
  expect tab.texts(css("#bead-99 .letter")) == ["A"] and is_in_sight(tab, "#bead-99", ".stage")
  for _ in 0..3 { pan(tab, 0.0, 150.0) }
  expect not tab.bounding_box(css("#tile-99")).overlaps(tab.bounding_box(css(".stage")))
  ask(tab)
  expect is_in_sight(tab, "#bead-99", ".stage")
  expect (tab.bounding_box(css("#board")).width - width).abs() < 0.1
}
