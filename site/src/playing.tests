// What the page tests share. Most of them play Gentle patch 1, whose stretches are:
//
//   rose    17: 3 6 4 1 2   7: 19 20 23    24: 21 22 25 26    6: 34 35
//   gold     3: 1 8        13: 17 22        3: 7 11          10: 20 28 34
//   green    4: 3 7        11: 9 10        19: 16 23 28 27    7: 18 25      14: 31 32 35
//   blue     8: 26 18      19: 10 8 4 0    13: 31 29         15: 16 12 11
//   violet   5: 27 19      19: 12 6 0      15: 32 29 21 17   14: 9 2
//
// Tiles 4, 25, 27 and 32 are given. If the setter ever makes another puzzle from this address,
// people's links break too, so these tests are meant to fail then.
import test_tabs { BrowserTab, css, open_tab, role, wait }

pub const answer = [
  9, 1, 6, 3, 5, 0, 2, 1, 2, 8, 3, 2, 8, 0, 0, 0, 5, 4,
  1, 2, 1, 2, 9, 4, 0, 6, 7, 3, 7, 6, 0, 7, 3, 0, 2, 4,
]

// This and the next four wait for the setter, which takes a moment to lay the tiles.
pub fn open_puzzle(address: Str = "/?level=gentle&patch=1") -> BrowserTab {
  tab = open_tab(address)
  wait(100ms)
  tab
}

pub fn visit(tab: BrowserTab, address: Str) {
  tab.visit(address)
  wait(100ms)
}

pub fn reload(tab: BrowserTab) {
  tab.reload()
  wait(100ms)
}

pub fn go_back(tab: BrowserTab) {
  tab.back()
  wait(100ms)
}

// Unlike `visit`, it doesn't load the page afresh, so any work that's held stays.
pub fn open_todays(tab: BrowserTab, level: Str) {
  tab.click("New puzzle")
  tab.click(level)
  tab.click("Today's patch")
  wait(100ms)
}

pub fn touch(tab: BrowserTab, tile: Int) { tab.click(css("#tile-{tile}")) }

// The tiles that have this class.
pub fn tiles_that_are(tab: BrowserTab, class: Str) -> List<Int> {
  List
    .filled_by(answer.size, tile => Int(tile))
    .filter(tile => tab.count(css("#tile-{tile}.{class}")) == 1)
}

pub fn write(tab: BrowserTab, tile: Int, digit: Int) {
  touch(tab, tile)
  tab.press("{digit}")
}

pub fn fill_all_but(tab: BrowserTab, last: Int) {
  for tile, digit in answer {
    if digit != 0 and tile != last { write(tab, tile, digit) }
  }
}

pub fn pencil(tab: BrowserTab, tile: Int, digits: Str) {
  touch(tab, tile)
  for digit in digits.chars { tab.press("shift+{digit}") }
}

// Presses a combination, such as "29", on the card of the selected tile's stretch of this color.
pub fn strike(tab: BrowserTab, family: Str, combination: Str) {
  tab.click(css(".stretch.family-{family} button", text: combination))
}

// The combinations on that card, or just those whose buttons match a selector.
pub fn listed(tab: BrowserTab, family: Str, only: Str = "") -> List<Text> {
  tab.texts(css(".stretch.family-{family} li button{only}")).map(set => set.replace(" ", ""))
}

pub fn start_over(tab: BrowserTab) {
  tab.click("Start over")
  tab.click(css("dialog button", text: "Start over"))
}

pub fn zoom_in(tab: BrowserTab, times: Int) {
  for _ in 0..times {
    tab.click("Zoom in")
    wait(1s)
  }
}

// Opens New puzzle, and counts the games that it offers to carry on with.
pub fn count_unfinished(tab: BrowserTab) -> Int {
  tab.click("New puzzle")
  tab.count(css(".unfinished li"))
}

// What the clock reads, which is "" if there's none.
pub fn clock(tab: BrowserTab) -> Text { tab.texts(role(:timer)).join(" ") }

// The digit or the rows of notes that a tile shows.
pub fn shown_on(tab: BrowserTab, tile: Int) -> List<Text> { tab.texts(css("#bead-{tile} text")) }

// The notes that a tile shows, run together.
pub fn notes_on(tab: BrowserTab, tile: Int) -> Text {
  tab.texts(css("#bead-{tile} .notes")).join("")
}

// Where a bead or a total is drawn, as "x,y".
pub fn place_of(tab: BrowserTab, id: Str) -> Text {
  transform = tab.attribute(css(id), "transform") else ""
  transform.replace("translate(", "").replace(")", "").replace(" ", ",")
}

pub fn is_in_sight(tab: BrowserTab, target: Str, within: Str) -> Bool {
  (inner, outer) = (tab.bounding_box(css(target)), tab.bounding_box(css(within)))
  outer.x <= inner.x
    and inner.x + inner.width <= outer.x + outer.width
    and outer.y <= inner.y
    and inner.y + inner.height <= outer.y + outer.height
}

// Whether the page is scrolled to show all of it, in a window of this height. Pages scroll by whole
// pixels.
pub fn is_in_window(tab: BrowserTab, target: Str, height: Int) -> Bool {
  box = tab.bounding_box(css(target))
  box.y > -1.0 and box.y + box.height < F64(height) + 1.0
}
