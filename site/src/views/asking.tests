// What comes into sight when a nudge is asked for.
import random
import test_tabs { BrowserTab, css, wait }
import ../playing { is_in_sight, is_in_window, open_puzzle, pencil, strike, touch, write, zoom_in }

with test_tabs

fn ask(tab: BrowserTab) {
  tab.click("Nudge")
  wait(1s)
}

fn scroll_advice_to_end(tab: BrowserTab) {
  tab.scroll_by(css(".advice"), 0.0, 2000.0)
  wait(1s)
}

// Drags the board this far, from the middle of its frame.
fn pan(tab: BrowserTab, across: F64, down: F64) {
  frame = tab.bounding_box(css(".stage"))
  (x, y) = (frame.width / 2.0, frame.height / 2.0)
  tab.point_at(css(".stage"), x, y)
  tab.pointer_down()
  tab.point_at(css(".stage"), x + across, y + down)
  wait(1s)
  tab.pointer_up()
  wait(1s)
}

test "a nudge brings its tile into sight, even if it was selected already" {
  tab = open_puzzle()
  if each(false, true) { write(tab, 18, 2) }
  zoom_in(tab, 2)
  expect not is_in_sight(tab, "#bead-18", ".stage")
  ask(tab)
  expect is_in_sight(tab, "#bead-18", ".stage")
}

test "whatever a nudge is about, it speaks of tile A, and just that tile shows an A, in sight" {
  set_time_limit(120s)

  // The tile that's touched and the digit for it, if any, and then the tile that the nudge is for.
  (touched, digit, nudged) =
    each((18, 0, 18), (3, 0, 18), (18, 6, 18), (3, 9, 3), (35, 1, 35), (3, 3, 7))
  tab = open_puzzle()
  write(tab, touched, digit)
  zoom_in(tab, each(0, 2))
  ask(tab)
  expect tab.has_text(css(".nudge p"), "tile A") and tab.texts(css(".letter")) == ["A"]
  expect is_in_sight(tab, "#bead-{nudged} .letter", ".stage")
}

test "on a phone, a nudge is scrolled into sight, even if it takes another's place" {
  set_time_limit(120s)
  tab = open_puzzle()
  tab.resize(360, 640)
  pencil(tab, 9, "5")
  tab.press("n")
  touch(tab, 10)
  scroll_advice_to_end(tab)
  expect tab.bounding_box(css(".nudge")).y < tab.bounding_box(css(".advice")).y
  pencil(tab, 3, "1")
  tab.press("n")
  wait(1s)
  expect tab.bounding_box(css(".nudge")).y >= tab.bounding_box(css(".advice")).y
}

test "asking again brings the reasoning into sight, and until then the advice stays put" {
  set_time_limit(120s)
  tab = open_puzzle("/?level=knotty&patch=1")
  tab.resize(390, 664)
  ask(tab)
  for _ in 0..2 {
    scroll_advice_to_end(tab)
    scrolled = tab.bounding_box(css(".nudge"))
    wait(5s)
    expect tab.bounding_box(css(".nudge")) == scrolled
    expect scrolled.y < tab.bounding_box(css(".advice")).y
    ask(tab)
    expect tab.texts(css(".finding")) == ["A is 7"] and is_in_sight(tab, ".finding", ".advice")
  }
}

test "asking again brings tile A back into sight, and leaves the board zoomed as it was" {
  set_time_limit(120s)
  tab = open_puzzle("/?level=knotty&patch=1")
  tab.resize(390, 664)
  zoom_in(tab, 2)
  expect tab.is_disabled("Zoom in")  // So a third press would change nothing.
  width = tab.bounding_box(css("#board")).width
  ask(tab)
  expect tab.texts(css("#bead-99 .letter")) == ["A"] and is_in_sight(tab, "#bead-99", ".stage")
  for _ in 0..3 { pan(tab, 0.0, 150.0) }
  expect not tab.bounding_box(css("#tile-99")).overlaps(tab.bounding_box(css(".stage")))
  ask(tab)
  expect is_in_sight(tab, "#bead-99", ".stage")
  expect (tab.bounding_box(css("#board")).width - width).abs() < 0.1
}

type Kind = wrong_digit | wrong_notes | wrong_strike | single_note | lead

// Does what leads to this kind of nudge on Gentle patch 1, and returns the tile that it will be
// for.
fn set_up(tab: BrowserTab, kind: Kind) -> Int {
  match kind {
    :wrong_digit => write(tab, 9, 5)
    :wrong_notes => pencil(tab, 9, "56")
    :wrong_strike => {
      touch(tab, 9)
      strike(tab, "green", "38")
    }
    :single_note => pencil(tab, 9, "8")
    :lead => return 18
  }

  9
}

// The last two windows scroll, and are too low to show the whole patch and the nudge at once.
test "every ask brings the nudge's first words and its tile into sight, wherever they were left" {
  set_time_limit(120s)
  tab = open_puzzle()
  kind = each(Kind.all)
  tile = "#bead-{set_up(tab, kind)} > circle"
  first_words = ".nudge > p, .nudge li:first-child .finding:first-child"
  zoom_in(tab, 1)
  ask(tab)
  var rng = random.new(Int(kind))
  for (width, height) in [(390, 664), (667, 375), (360, 390), (390, 360), (320, 180), (900, 180)] {
    for _ in 0..2 {
      // A low window has no room for the drag.
      tab.resize(390, 664)
      pan(tab, F64(rng.below(301) - 150), F64(rng.below(301) - 150))
      tab.resize(width, height)
      scroll_advice_to_end(tab)
      tab.hover(["New puzzle", "Start over"][rng.below(2)])
      left_at = tab.bounding_boxes(css(".nudge, #board"))
      wait(2s)
      expect tab.bounding_boxes(css(".nudge, #board")) == left_at

      if rng.below(2) == 0 { tab.click("Nudge") } else { tab.press("n") }
      wait(1s)
      expect is_in_sight(tab, first_words, ".advice") and is_in_window(tab, first_words, height)
      expect is_in_sight(tab, tile, ".stage") and (height == 180 or is_in_window(tab, tile, height))
      expect not tab.bounding_box(css(tile)).overlaps(tab.bounding_box(css(".zoomable-buttons")))
    }
  }
}
