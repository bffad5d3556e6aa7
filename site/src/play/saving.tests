import test_tabs { BrowserTab, wait }
import ../playing { open_puzzle, shown_on, write }

with test_tabs

const warning = "Your changes couldn't be saved on this device."

fn reload(tab: BrowserTab) {
  tab.reload()
  wait(100ms)
}

test "once there's room, a move saves what couldn't be saved, beside another tab's game" {
  first = open_puzzle()
  write(first, 8, 1)
  first.set_storage_full(true)
  write(first, 3, 3)
  expect first.is_visible(warning)
  first.set_storage_full(false)
  second = open_puzzle("/?level=steady&patch=1")
  write(second, 0, 4)
  wait(100ms)
  write(first, 9, 8)
  expect not first.is_visible(warning)
  for tab in [first, second] { reload(tab) }
  expect [8, 3, 9].flat_map(tile => shown_on(first, tile)) == ["1", "3", "8"]
  expect shown_on(second, 0) == ["4"]
}
