// The saved games, when storage is full or damaged, the shelf is full, or an older page saved them.
// The saved times are in times.tests.
import test_tabs { BrowserTab, css, open_blank_tab, wait }
import ../playing {
  count_unfinished, go_back, open_puzzle, open_todays, reload, shown_on, start_over, touch, visit,
  write,
}
import ../storing { save_a_three, save_warning, shelve_unfinished }

with test_tabs

test "once there's room, a move saves what couldn't be saved, beside another tab's game" {
  first = open_puzzle()
  write(first, 8, 1)
  first.set_storage_full(true)
  write(first, 3, 3)
  expect first.is_visible(save_warning)
  first.set_storage_full(false)
  second = open_puzzle("/?level=steady&patch=1")
  write(second, 0, 4)
  wait(100ms)
  write(first, 9, 8)
  expect not first.is_visible(save_warning)
  for tab in [first, second] { reload(tab) }
  expect [8, 3, 9].flat_map(tile => shown_on(first, tile)) == ["1", "3", "8"]
  expect shown_on(second, 0) == ["4"]
}

const addresses: List<Text> = [
  "/?level=gentle&patch=1", "/?level=gentle&patch=20270301", "/?level=gentle&patch=3",
]

test "with room, a move saves all but what both tabs changed, and the page warns of just that" {
  set_time_limit(120s)

  // The puzzles on which this tab can't save a 1, and those on which the other then saves a 4.
  ours = each<List<Int>>([0], [1], [0, 1])
  theirs = each<List<Int>>([], [0], [1], [2], [1, 2])
  (tab, other) = (open_puzzle(), open_puzzle())
  tab.set_storage_full(true)
  if ours.has(0) { write(tab, 1, 1) }
  if ours.has(1) {
    open_todays(tab, "Gentle")
    write(tab, 1, 1)
    go_back(tab)
  }

  expect tab.is_visible(save_warning)
  tab.set_storage_full(false)
  for at in theirs {
    visit(other, addresses[at])
    write(other, 3, 4)
  }

  wait(100ms)
  write(tab, 9, 8)
  expect tab.is_visible(save_warning) == ours.any(at => theirs.has(at))
  expect shown_on(tab, 1).is_empty() == not ours.has(0) and shown_on(tab, 9) == ["8"]
  for at, address in addresses {
    is_kept = not (ours.has(at) and theirs.has(at))
    visit(other, address)
    expect shown_on(other, 3).join("") == if theirs.has(at) { "4" } else { "" }
    expect shown_on(other, 1).join("") == if ours.has(at) and is_kept { "1" } else { "" }
    expect shown_on(other, 9).join("") == if at == 0 and is_kept { "8" } else { "" }
  }
}

test "a change that failed and was undone leaves no warning, and the tab follows others again" {
  (tab, other) = (open_puzzle(), open_puzzle())
  tab.set_storage_full(true)
  write(tab, 8, 1)
  expect tab.is_visible(save_warning)
  tab.click("Undo")
  expect not tab.is_visible(save_warning)
  tab.set_storage_full(false)
  write(other, 3, 3)
  wait(100ms)
  expect shown_on(tab, 3) == ["3"]
}

test "a puzzle that both tabs changed holds up no other, and the warning follows the player" {
  (tab, other) = (open_puzzle(), open_puzzle())
  tab.set_storage_full(true)
  write(tab, 8, 1)
  tab.set_storage_full(false)
  write(other, 3, 3)
  tab.click("New puzzle")
  tab.click("Today's patch")
  expect tab.is_visible("Laying the tiles…") and tab.is_visible(save_warning)
  wait(100ms)
  write(tab, 9, 8)
  expect tab.is_visible(save_warning)
  reload(other)
  expect shown_on(other, 3) == ["3"] and shown_on(other, 8).is_empty()
  visit(other, addresses[1])
  expect shown_on(other, 9) == ["8"]
}

test "after a failure, a move keeps a save that this tab hasn't heard of" {
  other = open_puzzle(addresses[2])
  write(other, 3, 4)
  theirs = other.stored(:unsent, shelf_key)
  other.store(:unsent, shelf_key, none)
  tab = open_puzzle()
  tab.set_storage_full(true)
  write(tab, 8, 1)
  tab.set_storage_full(false)
  tab.store(:unsent, shelf_key, theirs, is_heard: false)
  write(tab, 9, 8)
  for it in [tab, other] { reload(it) }
  expect shown_on(tab, 8) == ["1"] and shown_on(tab, 9) == ["8"] and shown_on(other, 3) == ["4"]
}

test "saved text that can't be read is put aside by the next save" {
  tab = open_puzzle()
  tab.store(:unsent, shelf_key, "\{", is_heard: each(true, false))
  write(tab, 8, 1)
  expect tab.stored(:unsent, "{shelf_key}.unread") == "\{" and not tab.is_visible(save_warning)
}

test "once there's room, even a move that changes nothing saves what was held" {
  tab = open_puzzle()
  tab.set_storage_full(true)
  write(tab, 8, 1)
  tab.set_storage_full(false)
  tab.press(each("1", "shift+2"))
  expect not tab.is_visible(save_warning)
  reload(tab)
  expect shown_on(tab, 8) == ["1"]
}

test "play goes on when the saved games can't be read, or nothing can be saved" {
  tab = open_puzzle()
  tab.store(:unsent, shelf_key, "\{\"games\": 3")
  reload(tab)
  tab.set_storage_full(true)
  write(tab, 8, 1)
  write(tab, 3, 3)
  wait(100ms)
  expect shown_on(tab, 8) == ["1"] and shown_on(tab, 3) == ["3"]
}

test "digits that couldn't be saved are still there after a look at another puzzle" {
  tab = open_puzzle()
  tab.set_storage_full(true)
  write(tab, 8, 1)
  open_todays(tab, "Gentle")
  go_back(tab)
  expect shown_on(tab, 8) == ["1"]
}

test "a tab whose save failed keeps its digits, and doesn't save over another tab's" {
  (first, second) = (open_puzzle(), open_puzzle())
  first.set_storage_full(true)
  write(first, 8, 1)
  first.set_storage_full(false)
  write(second, 3, 3)
  wait(100ms)
  write(first, 9, 8)
  wait(100ms)
  expect shown_on(first, 8) == ["1"] and shown_on(first, 9) == ["8"]
  expect first.is_visible(save_warning)
  expect shown_on(second, 3) == ["3"]
}

test "a key that writes nothing costs no other game its place on a full shelf" {
  tab = open_puzzle()
  shelve_unfinished(tab, 50)
  touch(tab, 8)
  tab.press("backspace")
  expect count_unfinished(tab) == 50
}

test "a board with only a note takes its place on a full shelf, and is listed as unfinished" {
  tab = open_puzzle()
  shelve_unfinished(tab, 50)
  touch(tab, 7)
  tab.press("shift+4")
  reload(tab)
  expect tab.attribute(css("#tile-7"), "aria-label") == "Tile 8, notes 4"
  expect count_unfinished(tab) == 50
    and tab.texts(css(".unfinished button"))[0] == "Gentle, patch 1"
}

test "a board that was cleared gives up its place before an unfinished game does" {
  tab = open_puzzle()
  shelve_unfinished(tab, 49)
  write(tab, 8, 1)
  start_over(tab)
  other = open_puzzle("/?level=gentle&patch=2")
  other.press("down")
  other.press("5")
  expect other.texts(css(".bead:not(.given) text")) == ["5"] and count_unfinished(other) == 50
}

test "the board keeps its digits when another tab's saves push its game off the shelf" {
  tab = open_puzzle()
  write(tab, 8, 1)
  shelve_unfinished(tab, 50)
  wait(100ms)
  expect shown_on(tab, 8) == ["1"] and not tab.is_disabled("Undo")
}

type Mishap = other_tab | unheard_tab | pushed_off | damaged | removed | storage_full
type Reaction = nothing | undo_and_redo | start_over_and_undo

// Returns whether it also put a 3 on tile 3.
fn suffer(mishap: Mishap, tab: BrowserTab) -> Bool {
  match mishap {
    :other_tab | :unheard_tab => save_a_three(tab, is_heard: mishap == :other_tab)
    :pushed_off => shelve_unfinished(tab, 50)
    :damaged => tab.store(:unsent, shelf_key, "\{")
    :removed => tab.store(:unsent, shelf_key, none)
    :storage_full => {
      tab.set_storage_full(true)
      write(tab, 3, 3)
      open_todays(tab, "Gentle")
      go_back(tab)
      tab.set_storage_full(false)
    }
  }

  wait(100ms)
  mishap is :other_tab | :unheard_tab | :storage_full
}

test "whatever befalls the saved games, every digit stays on the board and is in the next save" {
  set_time_limit(120s)
  tab = open_puzzle()
  write(tab, 8, 1)
  has_third = suffer(each(Mishap.all), tab)
  match each(Reaction.all) {
    :nothing => {}
    :undo_and_redo => for key in ["ctrl+z", "ctrl+shift+z"] { tab.press(key) }
    :start_over_and_undo => {
      start_over(tab)
      tab.click("Undo")
    }
  }

  write(tab, 9, 8)
  for _ in 0..2 {
    expect shown_on(tab, 8) == ["1"] and shown_on(tab, 9) == ["8"]
    expect shown_on(tab, 3).join("") == if has_third { "3" } else { "" }
    reload(tab)
  }
}

test "a game that the published page saved still opens with its digits and notes" {
  saved = concat([
    `{"games":[{"id":{"level":"gentle","number":1},`,
    `"totals":[17,7,24,6,3,13,3,10,4,11,19,7,14,8,19,13,15,5,19,15,14],"sheet":{"marks":`,
    `[[8,{"digit":2,"notes":{"bits":0}}],[7,{"digit":0,"notes":{"bits":528}}]]},`,
    `"percent_full":4,"is_solved":false}]}`,
  ])

  tab = open_blank_tab()
  tab.store(:local, "shelf", saved.utf8_lossy())
  visit(tab, "/")
  expect tab.is_visible("Gentle, patch 1")
  expect shown_on(tab, 8) == ["2"] and shown_on(tab, 7) == ["49"]

  // It's still there once another game has been saved.
  other = open_puzzle("/?level=gentle&patch=2")
  other.press("down")
  other.press("5")
  expect count_unfinished(other) == 2
  reload(tab)
  expect shown_on(tab, 8) == ["2"] and shown_on(tab, 7) == ["49"]
}
