import test_tabs { BrowserTab, css, open_tab, role, wait }
import ../playing { clock, open_puzzle, shown_on, start_over, write }
import ../storing { skip_to }
import ./layout { narrowest_phone, phones }

with test_tabs

test "the clock starts with the board, and time passing is nothing to undo" {
  tab = open_tab("/?level=gentle&patch=1")
  expect tab.is_visible("Laying the tiles…") and tab.count(role(:timer)) == 0
  wait(100ms)
  expect clock(tab) == "0:00"
  wait(65s)
  expect clock(tab) == "1:05" and tab.is_disabled("Undo") and tab.is_disabled("Start over")
}

test "a screen reader can find the clock, which is in nothing that it announces" {
  tab = open_puzzle()
  expect tab.name_of(role(:timer)) == "Time spent"
  expect tab.count(css("[aria-live] [role=timer], [role=status] [role=timer]")) == 0
  expect tab.attribute(role(:timer), "aria-live") is none
}

test "the clock stands still while the page is hidden, and runs behind a dialog" {
  tab = open_puzzle()
  wait(30s)
  tab.hide()
  wait(10m)
  tab.show()
  expect clock(tab) == "0:30"
  tab.click("How to play")
  wait(20s)
  tab.click("Back to the puzzle")
  expect clock(tab) == "0:50"
}

test "glances of under a second add up, and the moments between them don't" {
  tab = open_puzzle()
  for _ in 0..10 {
    wait(400ms)
    tab.hide()
    wait(700ms)
    tab.show()
  }

  expect clock(tab) == "0:04"
}

test "a puzzle that arrives in a hidden page starts its clock when it's shown" {
  tab = open_tab("/?level=gentle&patch=1")
  tab.hide()
  wait(1m)
  tab.show()
  wait(2500ms)
  expect clock(tab) == "0:02"
}

test "Undo, Redo and Start over don't turn the clock back" {
  tab = open_puzzle()
  wait(10s)
  write(tab, 8, 2)
  wait(10s)
  tab.click("Undo")
  expect shown_on(tab, 8).is_empty() and clock(tab) == "0:20"
  wait(10s)
  tab.click("Redo")
  expect shown_on(tab, 8) == ["2"] and clock(tab) == "0:30"
  wait(10s)
  start_over(tab)
  wait(5s)
  expect shown_on(tab, 8).is_empty() and clock(tab) == "0:45"
}

test "on a phone the name and the time show in full, and nothing else moves as the clock ticks" {
  set_time_limit(120s)
  tab = open_puzzle("/?level=knotty&patch=20270109")
  others = css(".masthead > *, h1, .puzzle-name, #board > rect, .panel")
  windows = phones + [narrowest_phone]
  places = windows.map(phone => {
    tab.resize(phone.width, phone.height)
    tab.bounding_boxes(others)
  })

  skip_to(tab, 59m + 50s)
  wait(2m + 13s)
  expect clock(tab) == "1:02:03" and tab.is_visible("Knotty, patch 20270109")
  for at, phone in windows {
    tab.resize(phone.width, phone.height)
    expect tab.bounding_boxes(others) == places[at]
    expect tab.bounding_box(css("#board > rect")).width >= phone.least_frame
    for part in ["hgroup", ".puzzle-name", "[role=timer]", "html"] {
      expect not tab.overflows_horizontally(css(part))
    }
  }
}
