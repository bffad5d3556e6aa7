import random
import test_tabs { css, wait }
import ../play/saving { shelf_key }
import ../playing {
  answer, listed, notes_on, open_puzzle, pencil, shown_on, start_over, strike, tiles_that_are,
  touch, write,
}

with test_tabs

test "a nudge points to a tile, explains it when asked, and can write it in" {
  // Green 7 has a given 6, which leaves 1 for its other tile.
  tab = open_puzzle()
  tab.click("Nudge")
  expect tiles_that_are(tab, "selected") == [18] and shown_on(tab, 18) == ["A"]
  expect tab.texts(css(".nudge .stretch-name")) == ["7 in 2, green"]
  expect tab.texts(css(".total.cited")) == ["7"] and tab.count(css(".finding")) == 0
  tab.click("Show me how")
  expect tab.texts(css(".finding")) == ["A is 1"]

  touch(tab, 8)
  tab.click("Pencil")
  tab.click("Write 1 on A")
  expect shown_on(tab, 18) == ["1"] and shown_on(tab, 8).is_empty()
  expect tab.count(css(".nudge")) == 0
}

test "a nudge finds a wrong digit that breaks no rule yet" {
  tab = open_puzzle()
  write(tab, 9, 9)
  write(tab, 11, answer[11])
  expect tab.count(css(".broken")) == 0
  tab.press("n")
  expect tab.count(css("#bead-9.nudged")) == 1 and tab.count(css(".nudged")) == 1
  tab.click("Erase it")
  expect shown_on(tab, 9).is_empty() and shown_on(tab, 11) == ["2"]
}

test "a nudge stays while notes are made, and goes when any digit changes" {
  tab = open_puzzle()
  write(tab, 8, 2)
  tab.click("Nudge")
  tab.press("p")
  write(tab, 7, 8)
  expect tab.is_visible("Show me how")
  tab.click("Undo")
  tab.click("Undo")
  expect not tab.is_visible("Show me how")
}

test "asking twice explains, and a dismissed nudge starts again from the pointer" {
  tab = open_puzzle()
  tab.press("n")
  tab.press("n")
  expect tab.is_visible("Write 1 on A")
  tab.click("Dismiss the nudge")
  expect shown_on(tab, 18).is_empty()
  tab.click("Nudge")
  expect tab.is_visible("Show me how")
}

test "a longer explanation letters each tile that it speaks of, on the board too" {
  set_time_limit(120s)
  tab = open_puzzle("/?level=steady&patch=1")
  for _ in 0..40 {
    tab.press("n")
    expect tab.texts(css(".letter")) == ["A"]
    tab.press("n")
    if tab.count(css(".nudge li")) > 2 { break }
    tab.click(css(".nudge > button:last-child"))
  }

  spoken_of = Set.of(tab.texts(css(".finding b"))).keys().sorted()
  expect spoken_of.size > 1 and tab.texts(css(".letter")).sorted() == spoken_of
}

test "a wrong digit is told apart from the right one that it repeats" {
  tab = open_puzzle()
  write(tab, 18, 6)
  tab.press("n")
  expect tab.count(css(".repeated")) == 2
  expect tab.texts(css(".nudge p")) == ["The 6 on tile A isn't part of the solution."]
  expect shown_on(tab, 18) == ["6", "A"] and shown_on(tab, 25) == ["6"]
}

test "a nudge finds a wrong digit, then wrong notes, and then a wrong strike" {
  set_time_limit(120s)
  tab = open_puzzle()
  tab.click("Fill notes")
  write(tab, 6, 3)
  touch(tab, 9)
  strike(tab, "green", "38")
  tab.click("List the combinations that remain")
  tab.click("Nudge")
  expect tab.count(css("#bead-6.nudged")) == 1
  tab.click("Erase it")
  tab.click("Nudge")
  expect tab.count(css("#bead-3.nudged")) == 1 and shown_on(tab, 3) == ["1", "A"]
  expect tab.texts(css(".nudge p")) == ["The notes on tile A leave out its digit."]
  tab.click("Clear its notes")
  expect shown_on(tab, 3).is_empty()
  tab.click("Nudge")
  expect tab.texts(css(".nudge p"))
    == ["You've struck out the right combination for 11 in 2, green."]
  expect tab.texts(css(".total.cited")) == ["11"] and tab.count(css(".nudged, .letter")) == 0
  tab.click("Restore its combinations")
  expect tab.count(css(".nudge")) == 0
  tab.click("Nudge")
  expect tab.texts(css(".nudge p")) == ["Your notes leave only 6 for tile A."]
}

test "each offer is one move, and restoring lifts all of one stretch's strikes and no others" {
  set_time_limit(120s)
  tab = open_puzzle()
  pencil(tab, 10, "47")
  for combination in ["29", "38"] { strike(tab, "green", combination) }
  strike(tab, "blue", "1459")
  for offer in ["Clear its notes", "Restore its combinations"] {
    tab.press("n")
    tab.click(offer)
  }

  touch(tab, 10)
  expect tab.texts(css(".struck")).size == 1 and listed(tab, "blue", only: ".struck") == ["1459"]
  tab.click("Undo")
  expect listed(tab, "green", only: ".struck") == ["29", "38"] and notes_on(tab, 10) == ""
  tab.click("Undo")
  expect notes_on(tab, 10) == "47"
}

test "a nudge about notes goes once they're mended, and doesn't come back unasked" {
  tab = open_puzzle()
  pencil(tab, 9, "5")
  tab.press("n")
  tab.press("shift+6")
  expect tab.is_visible("Clear its notes")
  for _ in 0..2 {
    tab.press("shift+8")
    expect tab.count(css(".nudge")) == 0
  }
}

test "a nudge about a strike goes once that one is restored, which keeps the focus" {
  tab = open_puzzle()
  touch(tab, 9)
  for combination in ["29", "38"] { strike(tab, "green", combination) }
  tab.press("n")
  strike(tab, "green", "29")
  expect tab.is_visible("Restore its combinations")
  strike(tab, "green", "38")
  expect tab.count(css(".nudge")) == 0 and tab.is_focused("3 8")
}

test "an explanation stays up through a slip in pencil, but asking again finds the slip" {
  set_time_limit(120s)
  tab = open_puzzle()
  is_explained = each(true, false)
  tab.press("n")
  if is_explained { tab.press("n") }
  pencil(tab, 9, "5")
  expect tab.is_visible(if is_explained { "Write 1 on A" } else { "Show me how" })
  tab.click(if is_explained { "Nudge" } else { "Show me how" })
  expect tab.is_visible("Clear its notes") and tab.count(css(".finding")) == 0
}

test "a single note comes first, needs no explanation, and goes when the notes change" {
  set_time_limit(120s)
  tab = open_puzzle()
  tab.click("Fill notes")
  for _ in 0..2 {
    tab.click("Nudge")
    expect tab.texts(css(".nudge p")) == ["Your notes leave only 6 for tile A."]
    expect shown_on(tab, 2) == ["6", "A"] and tab.count(css(".cited")) == 0
  }

  tab.click("Undo")
  expect tab.count(css(".nudge")) == 0
  for button in ["Redo", "Nudge", "Write 6 on A"] { tab.click(button) }
  expect tab.texts(css("#bead-2 .digit")) == ["6"]
}

test "a nudge reasons from strikes, and its explanation stays up while it's penciled in" {
  set_time_limit(120s)
  tab = open_puzzle()
  pencil(tab, 9, "589")
  for combination in ["29", "56"] { strike(tab, "green", combination) }
  tab.click("List the combinations that remain")
  for _ in 0..2 { tab.press("n") }
  expect tab.texts(css(".nudge .stretch-name")) == ["11 in 2, green"]
  for key in ["shift+5", "shift+9", "f"] {
    tab.press(key)
    expect tab.texts(css(".finding")) == ["A is 8"]
  }

  // It doesn't outlast the work that it rests on.
  start_over(tab)
  expect tab.count(css(".nudge")) == 0
}

// How many digits are left by some notes, or by a finding such as "B isn't 4 or 9".
fn digits_in(text: Str) -> Int {
  named = text.bytes.count(it => it.is_digit())
  if text.contains("isn't") { 9 - named } else { named }
}

test "from filled notes, nudges finish Steady with no slip, and each step narrows some notes" {
  set_time_limit(120s)
  tab = open_puzzle("/?level=steady&patch=1")
  tab.click("Fill notes")
  var steps_read = 0
  for _ in 0..tab.count(css(".tile[aria-label*=notes]")) {
    for _ in 0..2 { tab.press("n") }
    steps = tab.count(css(".nudge li"))
    if steps == 0 {
      expect tab.has_text(css(".nudge p"), "Your notes leave only")
    }

    // A lettered bead reads as its notes and then its letter.
    beads = tab.texts(css(".bead:has(.letter)"))
    for step in 1..=steps {
      expect tab.texts(css(".nudge li:nth-child({step}) .finding")).any(finding => {
        beads.any(
          bead => bead.ends_with(finding.cut(' ').0) and digits_in(finding) < digits_in(bead)
        )
      })
    }

    steps_read += steps
    tab.click(css(".nudge > button:last-child"))
  }

  expect steps_read > 0 and tab.is_visible("Every stretch adds up")
  saved = tab.stored(:unsent, shelf_key)
  tab.press("f")
  expect tab.stored(:unsent, shelf_key) == saved
  tab.click("Undo")
  expect not tab.is_visible("Every stretch adds up")
}

test "a nudge about a wrong digit doesn't come back when the digit does" {
  tab = open_puzzle()
  write(tab, 8, 5)
  tab.click("Nudge")
  for key in ["delete", "5"] {
    tab.press(key)
    expect tab.count(css(".nudge")) == 0
  }

  tab.click("Nudge")
  expect tab.texts(css(".nudge p")) == ["The 5 on tile A isn't part of the solution."]
}

test "an explanation doesn't come back with Undo, and the next ask starts from the pointer" {
  tab = open_puzzle()
  for _ in 0..2 { tab.click("Nudge") }
  expect tab.texts(css(".finding")) == ["A is 1"]
  write(tab, 3, 3)
  tab.click("Undo")
  expect tab.count(css(".nudge, .letter")) == 0
  tab.click("Nudge")
  expect tab.has_text(css(".nudge p"), "You can work out tile A now")
  expect tab.count(css(".finding")) == 0
}

// It keeps to the nudged tile and few digits, so that the board often returns to how it was.
test "whatever either tab does, a nudge only appears at an ask, and then with no reasoning" {
  set_time_limit(120s)
  tabs = [open_puzzle(), open_puzzle()]
  for it in tabs { touch(it, 18) }
  keys = ["5", "1", "delete", "delete", "shift+1", "shift+5", "ctrl+z", "ctrl+shift+z"]
  var rng = random.new(each(1, 2, 3)), times_gone = 0
  for _ in 0..60 {
    was_showing = tabs[0].count(css(".nudge")) == 1
    is_ask = rng.below(4) == 0
    if is_ask {
      tabs[0].press("n")
    } else {
      tabs[if rng.below(4) == 0 { 1 } else { 0 }].press(keys[rng.below(keys.size)])
    }

    wait(500ms)
    is_showing = tabs[0].count(css(".nudge, .letter, .cited")) > 0
    expect if is_ask { is_showing } else { was_showing or not is_showing }
    expect was_showing or tabs[0].count(css(".finding")) == 0
    if was_showing and not is_showing { times_gone += 1 }
  }

  expect times_gone >= 3
}

test "a nudge stays gone when another tab writes a digit and takes it back" {
  (tab, other) = (open_puzzle(), open_puzzle())
  tab.click("Nudge")
  expect tab.count(css(".nudge")) == 1
  touch(other, 3)
  for key in ["3", "ctrl+z"] {
    other.press(key)
    wait(100ms)
    expect tab.count(css(".nudge")) == 0
  }
}

test "wrong digits are found in the order of their tiles, and undoing an offer brings no nudge" {
  set_time_limit(120s)
  tab = open_puzzle()
  for (tile, digit) in [(9, 9), (3, 1), (35, 1)] { write(tab, tile, digit) }
  for tile in [3, 9, 35] {
    tab.click("Nudge")
    expect tab.count(css("#bead-{tile}.nudged")) == 1
    tab.click("Erase it")
  }

  for expected in [",,1", ",9,1", "1,9,1"] {
    tab.click("Undo")
    expect [3, 9, 35].map(tile => shown_on(tab, tile).join("")).join(",") == expected
    expect tab.count(css(".nudge, .letter")) == 0
  }
}
