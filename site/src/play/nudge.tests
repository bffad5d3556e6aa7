import random
import ../setting/level { Level }
import ../setting/setter { set_puzzle }
import ../sums/by_hand { pencil_for, usable_by_hand }
import ../sums/examples { square }
import ../sums/strikes { no_strikes }

fn spelled(step: Step) -> Text {
  step.findings.map(it => "{it.tile}={it.options.list().map(d => "{d}").join("")}").join(" ")
}

test "a chain keeps only the stretches that it needs" {
  // The column of 8 has no 4, so the row of 6 can't start with 2, and the column of 3 leaves 1.
  clues = square((6, 5), (3, 8))
  start = starting_options(clues.givens)
  (tile, chain) = shortest_chain(clues, start, no_strikes) else panic("nothing was found")
  expect explain(chain, tile, clues, start, no_strikes).map(step => spelled(step))
    == ["1=123567", "0=145", "0=1"]
}

test "a chain uses no struck combination" {
  // With 29, 47 and 56 struck, the green 11 is 38, and the violet 14 can't have a 3.
  var sheet = Sheet {}
  sample = set_puzzle(:gentle, 1)
  for set in [Digits.of([2, 9]), Digits.of([4, 7]), Digits.of([5, 6])] {
    sheet.strikes.toggle(9, set)
  }

  start = starting_options(sample.clues.givens)
  expect explain([9, 20], 9, sample.clues, start, sheet.strikes).map(step => spelled(step))
    == ["9=38", "9=8"]
}

test "a wrong digit is pointed out before anything else" {
  sample = set_puzzle(:gentle, 1)
  var sheet = Sheet {}
  sheet.make(:write(3), 8, sample)
  expect nudge_for(sample, sheet) == some(:slip(:digit(8)))
}

test "a solved board has no nudge, even with a true combination struck" {
  sample = set_puzzle(:gentle, 1)
  var sheet = Sheet {}
  sheet.strikes.toggle(9, Digits.of([3, 8]))
  expect nudge_for(sample, sheet) == some(:slip(:strike(9)))
  for tile in sample.open_tiles() { sheet.make(:write(sample.answer[tile]), tile, sample) }
  expect nudge_for(sample, sheet) is none
}

// Reads the steps as a player would, who knows only the board and what the earlier steps have said.
fn expect_each_step_to_follow(lead: Lead, clues: Clues, entries: [Entry]) {
  var known = pencil_for(entries)
  for step in lead.steps {
    stretch = clues.stretches[step.stretch]
    usable = usable_by_hand(stretch.tiles.map(tile => known[tile]), stretch.total)
    for finding in step.findings {
      at = stretch.tiles.find(finding.tile) else panic("the tile isn't in the step's stretch")
      expect finding.options.list().map(digit => Int(digit)) == usable[at]
      expect usable[at] != known[finding.tile]
      known[finding.tile] = usable[at]
    }
  }
}

test "nudges alone lead to the end, and each explanation goes step by step to its digit" {
  set_time_limit(120s)
  level = each(Level.gentle, Level.steady, Level.tricky, Level.knotty)
  sample = set_puzzle(level, each(1, 2))
  var sheet = Sheet {}
  while nudge_for(sample, sheet) is some(:lead(lead)) {
    entries = sheet.entries(sample)
    expect entries[lead.tile] == blank
    expect lead.steps.all(step => not step.findings.is_empty())
    expect lead.steps.last()?.findings
      == [Finding { tile: lead.tile, options: Digits.only(lead.digit) }]
    expect_each_step_to_follow(lead, sample.clues, entries)
    expect lead.letter_of(lead.tile) == "A"
    if level == :gentle { expect lead.steps.size <= 2 }
    sheet.make(:write(lead.digit), lead.tile, sample)
  }

  expect sheet.entries(sample) == sample.answer
}

// A player needn't fill the tiles in the order that the nudges would.
test "a nudge can be followed from boards that are filled in any order" {
  set_time_limit(120s)
  sample = set_puzzle(each(Level.all), each(3, 4))
  empty = sample.open_tiles().filter(tile => sample.is_writable(tile))
  var rng = random.new(1)
  for _ in 0..20 {
    var sheet = Sheet {}
    for tile in rng.sample(empty, rng.below(empty.size / 4)) {
      sheet.make(:write(sample.answer[tile]), tile, sample)
    }

    some(:lead(lead)) = nudge_for(sample, sheet) else panic("there was no lead")
    expect_each_step_to_follow(lead, sample.clues, sheet.entries(sample))
    expect lead.steps.last()?.findings
      == [Finding { tile: lead.tile, options: Digits.only(lead.digit) }]
  }
}

test "a finding is put in the shorter of two ways" {
  expect phrase(Digits.of([4])) == "is 4"
  expect phrase(Digits.of([7, 9])) == "is 7 or 9"
  expect phrase(Digits.of([1, 2, 3, 5])) == "is 1, 2, 3 or 5"
  expect phrase(Digits.of([1, 2, 3, 5, 6, 7])) == "isn't 4, 8 or 9"
}
