// Where the patch and the panel go in each window, and how large they are. The rules are in
// site/style.css.
import random
import test_tabs { BrowserTab, css, wait }
import ../playing { answer, is_in_sight, listed, open_puzzle, shown_on, touch, write }

with test_tabs

// Sizes from style.css, in pixels.
const whole_panel = 368.0
const compact_masthead = 51.2
const zoom_margin = 35.2

// On a phone the patch takes all the room that there is. `least_frame` is how wide that makes the
// frame round Knotty patch 1 or 20270109, which have one shape, rounded down.
pub data Phone { width: Int, height: Int, least_frame: F64 }

pub const phones: List<Phone> = [
  Phone { width: 390, height: 844, least_frame: 389.9 },  // It fills the window's width.
  Phone { width: 360, height: 640, least_frame: 314.8 },  // It fills the height above the panel.
  Phone { width: 667, height: 375, least_frame: 271.7 },  // It fills the width beside the panel.
]

// It fills the width beside the zoom buttons. The page scrolls, so its keypad may be out of sight.
pub const narrowest_phone = Phone { width: 320, height: 568, least_frame: 284.8 }

test "the whole board and the keypad fit on a phone, either way up, and take taps" {
  (width, height) = each((360, 640), (390, 760), (760, 360))
  tab = open_puzzle()
  tab.resize(width, height)
  tab.tap(css("#tile-8"))
  tab.tap("3")
  expect shown_on(tab, 8) == ["3"]
  expect not tab.overflows_horizontally(css("html"))
  expect is_in_sight(tab, ".rim", ".stage")
  for part in [".stage", ".keypad", ".tools", ".panel > footer"] {
    expect is_in_sight(tab, part, ".page")
  }
}

test "on a phone that's held sideways, the zoom buttons hide no total" {
  tab = open_puzzle("/?level=steady&patch=2")
  tab.resize(667, 375)
  expect not tab.bounding_box(css("#total-25")).overlaps(tab.bounding_box(css(".zoomable-buttons")))
}

test "a notice doesn't hide Undo" {
  tab = open_puzzle()
  tab.click("Copy link")
  wait(1s)
  expect not tab.bounding_box(css(".toast")).overlaps(tab.bounding_box("Undo"))
}

// Another patch may use the corners that this one leaves empty, so its whole frame has to be clear.
test "in any window, no zoom button lies over the patch, and no notice over a control" {
  set_time_limit(120s)
  tab = open_puzzle()
  tab.click("Copy link")
  wait(1s)
  for (long, short) in [(568, 320), (667, 375), (760, 390), (700, 690), (1180, 834), (1280, 800)] {
    for (width, height) in [(long, short), (short, long)] {
      tab.resize(width, height)
      patch = tab.bounding_box(css("#board > rect"))
      expect not tab.bounding_box(css(".zoomable-buttons")).overlaps(patch)
      notice = tab.bounding_box(css(".toast"))
      expect not tab.bounding_boxes(css(".page :is(button, label)")).any(it => it.overlaps(notice))
    }
  }
}

fn patch_width(tab: BrowserTab, width: Int, height: Int) -> F64 {
  tab.resize(width, height)
  tab.bounding_box(css("#board > rect")).width
}

test "on an upright tablet the patch is as large as at 820 pixels, and the keypad is in sight" {
  set_time_limit(120s)
  tab = open_puzzle("/?level=knotty&patch=1")
  for (width, height) in [(834, 1194), (912, 1368), (960, 1080), (1024, 1366)] {
    narrow = patch_width(tab, 820, height)
    expect patch_width(tab, width, height) >= narrow
    for part in [".stage", ".keypad", ".tools"] { expect is_in_sight(tab, part, ".page") }
    covers = tab.bounding_boxes(css(".masthead, .panel, .zoomable-buttons"))
    for total in tab.bounding_boxes(css(".total")) {
      expect not covers.any(cover => cover.overlaps(total))
    }
  }
}

// Patch 6 is wider than it's tall, and 9 is taller. At a height of about 1260 the stage is square.
test "no upright window that's wider than 820 pixels has a smaller patch, or hides a control" {
  set_time_limit(120s)
  tab = open_puzzle("/?level=gentle&patch={each(6, 9)}")
  for height in [860, 1080, 1240, 1260, 1280, 1920] {
    narrow = patch_width(tab, 820, height)
    for width in [821, 834, 850, (820 + height) / 2, height] {
      expect patch_width(tab, width, height) >= narrow
      for part in [".stage", ".panel"] { expect is_in_sight(tab, part, ".page") }
      patch = tab.bounding_box(css("#board > rect"))
      expect not tab.bounding_box(css(".zoomable-buttons")).overlaps(patch)
    }
  }
}

test "on a phone each combination is 24 pixels tall and takes a tap, and the tools are in sight" {
  set_time_limit(120s)
  Phone { width, height, least_frame } = each(phones)
  tab = open_puzzle("/?level=knotty&patch=1")
  touch(tab, 30)
  expect patch_width(tab, width, height) >= least_frame
  combinations = listed(tab, "gold")
  expect combinations.size == 11
  sizes = tab.bounding_boxes(css(".combination")).map(it => (it.width, it.height))
  expect sizes.all(it => it.0 >= 24.0 and it.1 >= 24.0)
  for combination in combinations { tab.tap(css(".combination", text: combination)) }
  expect listed(tab, "gold", only: ".struck") == combinations
  expect tab.bounding_boxes(css(".combination")).map(it => (it.width, it.height)) == sizes
  expect patch_width(tab, width, height) >= least_frame and is_in_sight(tab, ".keypad", ".page")
  expect tab.texts(css(".tools button")) == ["Pencil", "Fill notes", "Undo", "Redo", "Nudge"]
  for place in 1..=5 {
    expect is_in_sight(tab, ".tools button:nth-child({place})", ".page")
    expect not tab.overflows_horizontally(css(".tools button:nth-child({place})"))
  }
}

// How wide the patch is, across its tiles.
fn tiles_width(tab: BrowserTab) -> F64 { tab.bounding_box(css(".rim")).width }

test "a small sideways window has a patch, which a pointer alone can play" {
  set_time_limit(120s)
  (width, height) = each((390, 360), (320, 180), (412, 380), (480, 270), (568, 320), (600, 580))
  tab = open_puzzle()
  tab.resize(width, height)
  expect tiles_width(tab) >= 200.0 and not tab.overflows_horizontally(css("html"))
  touch(tab, 8)
  tab.click(css(".keypad button", text: "2"))
  expect shown_on(tab, 8) == ["2"]
  tab.click("Undo")
  expect shown_on(tab, 8).is_empty()
}

test "on a phone the patch fills its stage, with the panel beside it if it's sideways" {
  tab = open_puzzle()

  // With each window is the least width across the tiles, in a frame that's as large as fits.
  for (width, height, least) in [
    (640, 360, 216.0), (844, 390, 275.0), (360, 390, 227.0), (390, 844, 344.0),
  ] {
    tab.resize(width, height)
    (patch, panel) = (tab.bounding_box(css(".rim")), tab.bounding_box(css(".panel")))
    expect patch.width >= least and (panel.x >= patch.x + patch.width) == (width > height)
  }
}

test "on each side of a change of layout, the panel, the patch and the keypad are as measured" {
  set_time_limit(120s)
  tab = open_puzzle()
  for (width, height, place, tiles, rows) in [
    (599, 400, "below", 228.0, 1),
    (600, 400, "beside", 202.0, 1),
    (639, 338, "below", 228.0, 1),
    (639, 339, "beside", 203.0, 1),
    (640, 338, "beside", 232.0, 1),
    (820, 600, "beside", 336.0, 1),
    (821, 600, "beside", 337.0, 2),
    (900, 520, "beside", 384.0, 1),
    (900, 521, "beside", 322.0, 2),
    (834, 1194, "below", 658.0, 1),
  ] {
    tab.resize(width, height)
    (patch, panel) = (tab.bounding_box(css(".rim")), tab.bounding_box(css(".panel")))
    expect (panel.x >= patch.x + patch.width) == (place == "beside")
    expect (panel.y >= patch.y + patch.height) == (place == "below")
    expect (patch.width - tiles).abs() <= 1.0
    expect Set.of(tab.bounding_boxes(css(".keypad button")).map(it => it.y.to_fixed(0))).size
      == rows
  }
}

// Windows from 320×180 up: the extremes, those round each change of layout, and some at random.
fn many_windows() -> List<(Int, Int)> {
  var windows: List<(Int, Int)> = [(320, 180), (320, 320), (320, 1400), (2000, 180), (2000, 1400)]
  for width in [599, 600, 639, 640, 660, 700] {
    for height in [180, 299, 330, 338, 339, 520, 521] { windows.push((width, height)) }
  }

  var rng = random.new(1)
  for _ in 0..40 { windows.push((320 + rng.below(600), 180 + rng.below(600))) }
  windows
}

// A hover fails if its target is covered, or can't be scrolled to.
test "in any window the patch is 200 pixels wide, and no tile or control is out of reach" {
  set_time_limit(120s)
  tab = open_puzzle()
  touch(tab, 9)
  for at, (width, height) in many_windows().chunks(22).list()[each(0..4)] {
    tab.resize(width, height)
    expect tiles_width(tab) >= 200.0 and is_in_sight(tab, ".rim", ".stage")
    tab.hover(css("#tile-{at * 7 % answer.size}"))
    for control in ["New puzzle", "Zoom in", "3 8", "Erase", "Nudge"] { tab.hover(control) }

    // There's room to read a card, and not just to reach into it.
    expect tab.bounding_box(css(".advice")).height
      >= tab.bounding_box(css(".stretch:first-child")).height
    expect not tab.overflows_horizontally(css("html, .advice, .panel > footer, .page button"))
  }
}

test "in the smallest window, nothing in a dialog has to be scrolled to sideways" {
  tab = open_puzzle()
  write(tab, 8, 2)
  tab.resize(320, 180)
  for control in each<List<Text>>(
    ["New puzzle", "Knotty"],
    ["How to play", "Pencil work", "Keys", "The tiling"],
    ["Start over"],
  ) {
    tab.click(control)
    expect not tab.overflows_horizontally(css("html, dialog, dialog :is(div, ul, dl, footer)"))
  }
}

// How wide a frame of this shape can be in a compact sideways window, if the panel has its whole
// width. The zoom buttons take their margin from the longer side of what's left.
fn width_beside_whole_panel(shape: F64, width: Int, height: Int) -> F64 {
  // The gap and the table's padding at each side, and then its padding above and below.
  (gap, side, top, bottom) = if height <= 520 {
    (8.0, 9.6, 4.0, 6.4)
  } else {
    (24.0, 24.0, 8.0, 16.0)
  }

  across = F64(width) - whole_panel - gap - 2.0 * side
  down = F64(height) - compact_masthead - top - bottom
  if across > down {
    min(across - zoom_margin, down * shape)
  } else {
    min(across, (down - zoom_margin) * shape)
  }
}

// Patch 636 is the tallest of the first 1,500, and 264 is the widest.
test "no sideways window has a smaller patch than it would beside the whole panel" {
  set_time_limit(120s)
  tab = open_puzzle("/?level=gentle&patch={each(1, 636, 264)}")
  frame = tab.bounding_box(css("#board > rect"))
  for (width, height) in many_windows() {
    if width <= height or (width > 820 and height > 520) { continue }
    least = width_beside_whole_panel(frame.width / frame.height, width, height)
    expect patch_width(tab, width, height) >= least - 0.1
  }
}
