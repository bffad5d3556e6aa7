// What the page tests share. Most of them play Gentle patch 1, whose stretches are:
//
//   rose    11: 11 12       16: 7 8 10 13     14: 26 23 24      23: 28 29 30 25
//   gold     4: 4 8         24: 21 29 33      24: 2 5 12 19     21: 32 35 38
//   green   13: 3 5 11 14    4: 6 10          13: 17 20 19 24   15: 37 38
//   blue    14: 25 22 21 17 15: 3 2           15: 37 35 34      16: 23 18
//   violet  18: 26 18 14    13: 34 32 28 20   11: 7 4           22: 33 30 22 13 6
//
// Tiles 18, 19, 28, 30 and 38 are given. If the setter ever makes another puzzle from this address,
// people's links break too, so these tests are meant to fail then.
import test_tabs { BrowserTab, css, open_tab, wait }

pub const answer = [
  0, 0, 8, 7, 3, 1, 1, 8, 1, 0, 3, 2, 9, 4, 3, 0, 0, 4, 9, 6,
  2, 7, 2, 7, 1, 1, 6, 0, 6, 9, 7, 0, 4, 8, 1, 8, 0, 6, 9,
]

pub fn open_puzzle(address: Str = "/?level=gentle&patch=1") -> BrowserTab {
  tab = open_tab(address)
  wait(100ms)
  tab
}

pub fn touch(tab: BrowserTab, tile: Int) { tab.click(css("#tile-{tile}")) }

// The tiles that have this class.
pub fn tiles_that_are(tab: BrowserTab, class: Str) -> List<Int> {
  List
    .filled_by(answer.size, tile => Int(tile))
    .filter(tile => tab.count(css("#tile-{tile}.{class}")) == 1)
}

pub fn write(tab: BrowserTab, tile: Int, digit: Int) {
  touch(tab, tile)
  tab.press("{digit}")
}

// The digit or the rows of notes that a tile shows.
pub fn shown_on(tab: BrowserTab, tile: Int) -> List<Text> { tab.texts(css("#bead-{tile} text")) }
