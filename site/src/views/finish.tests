import test_tabs { BrowserTab, css, wait }
import ../playing {
  answer, clock, count_unfinished, fill_all_but, listed, open_puzzle, reload, shown_on, start_over,
  touch, visit, write,
}
import ../storing { skip_to }
import ../setting/setter { set_puzzle }

with test_tabs

const cheer = "Every stretch adds up"

test "only the right last digit finishes the puzzle, which then stays finished" {
  set_time_limit(120s)
  tab = open_puzzle()
  fill_all_but(tab, 8)
  write(tab, 8, 1)
  expect not tab.is_visible(cheer) and tab.texts(css(".total.broken")) == ["3", "19"]
  write(tab, 8, 2)
  expect tab.is_visible(cheer) and tab.count(css(".board.solved .total.met")) == 21
  expect tab.is_visible("You solved 21 stretches, on 12 ribbons, across 36 tiles.")

  // A stray key doesn't spoil it.
  write(tab, 8, 5)
  expect shown_on(tab, 8) == ["2"] and tab.is_disabled("Nudge")
  expect tab.is_disabled("Fill notes") and tab.count(css(".combination")) == 0
  reload(tab)
  expect tab.is_visible(cheer)
  expect open_puzzle("/").is_visible("Gentle, patch 20270301")
}

test "nudges alone finish a puzzle, and the next level is offered" {
  set_time_limit(120s)
  tab = open_puzzle()
  for _ in 0..25 {
    tab.click("Nudge")
    tab.click("Show me how")
    tab.click(css(".nudge > button:last-child"))
  }

  tab.click("Undo")
  expect not tab.is_visible(cheer)
  tab.click("Redo")
  tab.click("Try Steady")
  wait(100ms)
  expect tab.address().starts_with("/?level=steady&patch=") and not tab.is_visible(cheer)
}

test "the hardest level offers only another patch, which starts afresh" {
  set_time_limit(120s)
  (tab, puzzle) = (open_puzzle("/?level=knotty&patch=1"), set_puzzle(:knotty, 1))
  wait(5s)
  for tile, digit in puzzle.answer {
    if puzzle.is_writable(tile) { write(tab, tile, digit) }
  }

  expect tab.is_visible("You solved 56 stretches, on 25 ribbons, across 127 tiles.")
  expect tab.texts(css(".finish button")) == ["Another patch"]
  tab.click("Another patch")
  wait(100ms)
  expect tab.address().starts_with("/?level=knotty&patch=")
  expect not tab.is_visible("Knotty, patch 1") and clock(tab) == "0:00"
  expect count_unfinished(tab) == 0
}

test "solving stops the clock and gives the time, and Undo runs it on from there" {
  set_time_limit(120s)
  tab = open_puzzle()
  fill_all_but(tab, 8)
  skip_to(tab, 59m + 50s)
  wait(9s)
  expect clock(tab) == "59:59"
  wait(1s)
  expect clock(tab) == "1:00:00"
  wait(2m + 3s)
  write(tab, 8, 2)
  wait(1m)
  expect tab.is_visible("Solved in 1:02:03") and clock(tab) == "1:02:03"
  tab.click("Undo")
  wait(10s)
  tab.click("Redo")
  for _ in 0..2 {
    expect tab.is_visible("Solved in 1:02:13") and clock(tab) == "1:02:13"
    reload(tab)
    wait(1m)
  }

  start_over(tab)
  wait(5s)
  expect clock(tab) == "1:02:18"
}

test "the closing message fits a phone, with its time" {
  tab = open_puzzle()
  fill_all_but(tab, 8)
  write(tab, 8, 2)
  for (width, height) in [(390, 844), (360, 640)] {
    tab.resize(width, height)
    expect tab.bounding_box(css(".finish")).height <= tab.bounding_box(css(".advice")).height
  }
}

// Opens Gentle patch 1 with a sheet that was saved before there was a clock.
fn open_untimed(sheet: Str, is_solved: Bool) -> BrowserTab {
  saved = concat([
    `{"games":[{"id":{"level":"gentle","number":1},`,
    `"totals":[17,7,24,6,3,13,3,10,4,11,19,7,14,8,19,13,15,5,19,15,14],`,
    "\"sheet\":{sheet},\"percent_full\":4,\"is_solved\":{is_solved}}]}",
  ])

  tab = open_puzzle("/?level=gentle&patch=2")
  tab.store(:unsent, "shelf", saved.utf8_lossy())
  visit(tab, "/?level=gentle&patch=1")
  tab
}

test "an unfinished game that was saved without a time has all its work, and starts from 0:00" {
  sheet = concat([
    `{"marks":[[8,{"digit":2,"notes":{"bits":0}}],[7,{"digit":0,"notes":{"bits":528}}]],`,
    `"strikes":{"by_stretch":[[9,[{"bits":516}]]]}}`,
  ])

  tab = open_untimed(sheet.utf8_lossy(), is_solved: false)
  touch(tab, 9)
  expect shown_on(tab, 8) == ["2"] and shown_on(tab, 7) == ["49"]
  expect listed(tab, "green", only: ".struck") == ["29"] and clock(tab) == "0:00"
  wait(3s)
  expect clock(tab) == "0:03"
}

test "a game that was solved without a time shows none while it stays solved" {
  marks = List.filled_by(answer.size, tile => "[{tile},\{\"digit\":{answer[tile]}}]")
  tab = open_untimed("\{\"marks\":[{marks.join(",")}]}", is_solved: true)
  for _ in 0..2 {
    wait(1m)
    expect tab.is_visible(cheer) and clock(tab) == ""
    expect not tab.has_text(css(".finish"), "Solved in")
    reload(tab)
  }

  start_over(tab)
  expect clock(tab) == "0:00"
  wait(3s)
  tab.click("Undo")
  expect tab.has_text(css(".finish"), "Solved in 0:03")
}
