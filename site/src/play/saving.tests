import test_tabs { BrowserTab, wait }
import ../playing { go_back, open_puzzle, open_todays, reload, shown_on, visit, write }
import ../storing { save_warning }

with test_tabs

test "once there's room, a move saves what couldn't be saved, beside another tab's game" {
  first = open_puzzle()
  write(first, 8, 1)
  first.set_storage_full(true)
  write(first, 3, 3)
  expect first.is_visible(save_warning)
  first.set_storage_full(false)
  second = open_puzzle("/?level=steady&patch=1")
  write(second, 0, 4)
  wait(100ms)
  write(first, 9, 8)
  expect not first.is_visible(save_warning)
  for tab in [first, second] { reload(tab) }
  expect [8, 3, 9].flat_map(tile => shown_on(first, tile)) == ["1", "3", "8"]
  expect shown_on(second, 0) == ["4"]
}

const addresses: List<Text> = [
  "/?level=gentle&patch=1", "/?level=gentle&patch=20270301", "/?level=gentle&patch=3",
]

test "with room, a move saves all but what both tabs changed, and the page warns of just that" {
  set_time_limit(120s)

  // The puzzles on which this tab can't save a 1, and those on which the other then saves a 4.
  ours = each<List<Int>>([0], [1], [0, 1])
  theirs = each<List<Int>>([], [0], [1], [2], [1, 2])
  (tab, other) = (open_puzzle(), open_puzzle())
  tab.set_storage_full(true)
  if ours.has(0) { write(tab, 1, 1) }
  if ours.has(1) {
    open_todays(tab, "Gentle")
    write(tab, 1, 1)
    go_back(tab)
  }

  expect tab.is_visible(save_warning)
  tab.set_storage_full(false)
  for at in theirs {
    visit(other, addresses[at])
    write(other, 3, 4)
  }

  wait(100ms)
  write(tab, 9, 8)
  expect tab.is_visible(save_warning) == ours.any(at => theirs.has(at))
  expect shown_on(tab, 1).is_empty() == not ours.has(0) and shown_on(tab, 9) == ["8"]
  for at, address in addresses {
    is_kept = not (ours.has(at) and theirs.has(at))
    visit(other, address)
    expect shown_on(other, 3).join("") == if theirs.has(at) { "4" } else { "" }
    expect shown_on(other, 1).join("") == if ours.has(at) and is_kept { "1" } else { "" }
    expect shown_on(other, 9).join("") == if at == 0 and is_kept { "8" } else { "" }
  }
}

test "a change that failed and was undone leaves no warning, and the tab follows others again" {
  (tab, other) = (open_puzzle(), open_puzzle())
  tab.set_storage_full(true)
  write(tab, 8, 1)
  expect tab.is_visible(save_warning)
  tab.click("Undo")
  expect not tab.is_visible(save_warning)
  tab.set_storage_full(false)
  write(other, 3, 3)
  wait(100ms)
  expect shown_on(tab, 3) == ["3"]
}

test "a puzzle that both tabs changed holds up no other, and the warning follows the player" {
  (tab, other) = (open_puzzle(), open_puzzle())
  tab.set_storage_full(true)
  write(tab, 8, 1)
  tab.set_storage_full(false)
  write(other, 3, 3)
  tab.click("New puzzle")
  tab.click("Today's patch")
  expect tab.is_visible("Laying the tiles…") and tab.is_visible(save_warning)
  wait(100ms)
  write(tab, 9, 8)
  expect tab.is_visible(save_warning)
  reload(other)
  expect shown_on(other, 3) == ["3"] and shown_on(other, 8).is_empty()
  visit(other, addresses[1])
  expect shown_on(other, 9) == ["8"]
}

test "after a failure, a move keeps a save that this tab hasn't heard of" {
  other = open_puzzle(addresses[2])
  write(other, 3, 4)
  theirs = other.stored(:unsent, shelf_key)
  other.store(:unsent, shelf_key, none)
  tab = open_puzzle()
  tab.set_storage_full(true)
  write(tab, 8, 1)
  tab.set_storage_full(false)
  tab.store(:unsent, shelf_key, theirs, is_heard: false)
  write(tab, 9, 8)
  for it in [tab, other] { reload(it) }
  expect shown_on(tab, 8) == ["1"] and shown_on(tab, 9) == ["8"] and shown_on(other, 3) == ["4"]
}

test "saved text that can't be read is put aside by the next save" {
  tab = open_puzzle()
  tab.store(:unsent, shelf_key, "\{", is_heard: each(true, false))
  write(tab, 8, 1)
  expect tab.stored(:unsent, "{shelf_key}.unread") == "\{" and not tab.is_visible(save_warning)
}

test "once there's room, even a move that changes nothing saves what was held" {
  tab = open_puzzle()
  tab.set_storage_full(true)
  write(tab, 8, 1)
  tab.set_storage_full(false)
  tab.press(each("1", "shift+2"))
  expect not tab.is_visible(save_warning)
  reload(tab)
  expect shown_on(tab, 8) == ["1"]
}
