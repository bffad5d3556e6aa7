import random
import ../setting/level { Level }
import ../setting/setter { set_puzzle }
import ../sums/by_hand { pencil_for, usable_by_hand }
import ../sums/examples { square }
import ../sums/strikes { no_strikes }
import ./hints { combinations_left }
import ./sheet { Mark }

fn spelled(step: Step) -> Text {
  step.findings.map(it => "{it.tile}={it.options.list().map(d => "{d}").join("")}").join(" ")
}

test "a chain keeps only the stretches that it needs" {
  // The column of 8 has no 4, so the row of 6 can't start with 2, and the column of 3 leaves 1.
  clues = square((6, 5), (3, 8))
  start = starting_options(clues.givens)
  (tile, chain) = shortest_chain(clues, start, no_strikes) else panic("nothing was found")
  expect explain(chain, tile, clues, start, no_strikes).map(step => spelled(step))
    == ["1=123567", "0=145", "0=1"]
}

test "a chain uses no struck combination" {
  // With 29, 47 and 56 struck, the green 11 is 38, and the violet 14 can't have a 3.
  var sheet = Sheet {}
  sample = set_puzzle(:gentle, 1)
  for set in [Digits.of([2, 9]), Digits.of([4, 7]), Digits.of([5, 6])] {
    sheet.strikes.toggle(9, set)
  }

  start = starting_options(sample.clues.givens)
  expect explain([9, 20], 9, sample.clues, start, sheet.strikes).map(step => spelled(step))
    == ["9=38", "9=8"]
}

test "a wrong digit is pointed out before anything else" {
  sample = set_puzzle(:gentle, 1)
  var sheet = Sheet {}
  sheet.make(:write(3), 8, sample)
  expect nudge_for(sample, sheet) == some(:slip(:digit(8)))
}

test "a solved board has no nudge, even with a true combination struck" {
  sample = set_puzzle(:gentle, 1)
  var sheet = Sheet {}
  sheet.strikes.toggle(9, Digits.of([3, 8]))
  expect nudge_for(sample, sheet) == some(:slip(:strike(9)))
  for tile in sample.open_tiles() { sheet.make(:write(sample.answer[tile]), tile, sample) }
  expect nudge_for(sample, sheet) is none
}

// Reads the steps as a player would, who knows only their own work and what the earlier steps said.
fn expect_each_step_to_follow(lead: Lead, sample: Puzzle, sheet: Sheet) {
  var known = pencil_for(sheet.entries(sample))
  for tile, mark in sheet.marks {
    if mark.digit == blank { known[tile] = mark.notes.list().map(digit => Int(digit)) }
  }

  for step in lead.steps {
    stretch = sample.clues.stretches[step.stretch]
    struck = sheet.strikes.at(step.stretch).map(set => Int(set.bits))
    usable = usable_by_hand(stretch.tiles.map(tile => known[tile]), stretch.total, struck: struck)
    for finding in step.findings {
      at = stretch.tiles.find(finding.tile) else panic("the tile isn't in the step's stretch")
      expect finding.options.list().map(digit => Int(digit)) == usable[at]
      expect usable[at] != known[finding.tile]
      known[finding.tile] = usable[at]
    }
  }
}

// Checks a lead against the player's work, and then writes its digit.
fn take_lead(lead: Lead, sample: Puzzle, edit sheet: Sheet) {
  expect sheet.entries(sample)[lead.tile] == blank
  expect sheet.marks.all((_, mark) => mark.digit != blank or mark.notes.size() > 1)
  expect lead.steps.all(step => not step.findings.is_empty())
  expect lead.steps.last()?.findings
    == [Finding { tile: lead.tile, options: Digits.only(lead.digit) }]
  expect_each_step_to_follow(lead, sample, sheet)
  sheet.make(:write(lead.digit), lead.tile, sample)
}

test "nudges alone lead to the end, and each explanation goes step by step to its digit" {
  set_time_limit(120s)
  level = each(Level.gentle, Level.steady, Level.tricky, Level.knotty)
  sample = set_puzzle(level, each(1, 2))
  var sheet = Sheet {}
  while nudge_for(sample, sheet) is some(:lead(lead)) {
    expect lead.letter_of(lead.tile) == "A"
    if level == :gentle { expect lead.steps.size <= 2 }
    take_lead(lead, sample, edit sheet)
  }

  expect sheet.entries(sample) == sample.answer
}

// A player needn't fill the tiles in the order that the nudges would.
test "a nudge can be followed from boards that are filled in any order" {
  set_time_limit(120s)
  sample = set_puzzle(each(Level.all), each(3, 4))
  empty = sample.open_tiles().filter(tile => sample.is_writable(tile))
  var rng = random.new(1)
  for _ in 0..20 {
    var sheet = Sheet {}
    for tile in rng.sample(empty, rng.below(empty.size / 4)) {
      sheet.make(:write(sample.answer[tile]), tile, sample)
    }

    some(:lead(lead)) = nudge_for(sample, sheet) else panic("there was no lead")
    take_lead(lead, sample, edit sheet)
  }
}

// Strikes one wrong combination, and puts a few notes that include the true digit on a bare tile,
// or takes a wrong one off a tile that has them.
fn pencil_rightly(edit sheet: Sheet, sample: Puzzle, edit rng: random.Rng) {
  at = rng.below(sample.clues.stretches.size)
  truth = sample.clues.stretches[at].pick(sample.answer)
  wrong = combinations_left(at, sample.clues, sheet.entries(sample))
    .filter(set => not truth.all(digit => set.has(digit)))
  for set in rng.sample(wrong, min(wrong.size, 1)) { sheet.strikes.toggle(at, set) }

  tile = rng.below(sample.answer.size)
  digit = Digit.of(sample.answer[tile]) else return
  if sheet.at(tile).notes == no_digits { sheet.make(:pencil(digit), tile, sample) }
  for other in rng.sample(all_digits.without(digit).list(), 3) {
    sheet.make(:pencil(other), tile, sample)
  }
}

test "nudges lead to the end from right notes and strikes, and no step repeats what's known" {
  set_time_limit(120s)
  sample = set_puzzle(each(Level.all), 1)
  (is_filled, touches) = each((true, 0), (true, 2), (false, 3))
  var sheet = Sheet {}, rng = random.new(1)
  if is_filled { sheet.fill_notes(sample) }
  while nudge_for(sample, sheet) is some(first) {
    // The player pencils on before asking again.
    for _ in 0..touches { pencil_rightly(edit sheet, sample, edit rng) }
    match nudge_for(sample, sheet, earlier: if first is :lead(lead) { lead } else { none }) {
      some(:single_note(tile, digit)) => {
        expect sheet.at(tile) == Mark { notes: Digits.only(digit) }
        sheet.make(:write(digit), tile, sample)
      }
      some(:lead(lead)) => take_lead(lead, sample, edit sheet)
      else => panic("right work was called a slip")
    }
  }

  expect sheet.entries(sample) == sample.answer
}

test "a lead keeps to its tile while its stretches settle it, and no longer" {
  sample = set_puzzle(:gentle, 1)
  var sheet = Sheet {}
  some(:lead(first)) = nudge_for(sample, sheet) else panic("there was no lead")

  // These notes leave the violet 14 only 8 and 6.
  for digit in [Digit(2), 8] { sheet.make(:pencil(digit), 9, sample) }
  some(:lead(second)) = nudge_for(sample, sheet) else panic("there was no lead")
  expect (first.tile, second.tile) == (18, 2)
  expect nudge_for(sample, sheet, earlier: first) == some(:lead(first))
  expect nudge_for(sample, Sheet {}, earlier: second) == some(:lead(first))
}

test "a finding is put in the shorter of two ways" {
  expect phrase(Digits.of([4])) == "is 4"
  expect phrase(Digits.of([7, 9])) == "is 7 or 9"
  expect phrase(Digits.of([1, 2, 3, 5])) == "is 1, 2, 3 or 5"
  expect phrase(Digits.of([1, 2, 3, 5, 6, 7])) == "isn't 4, 8 or 9"
}
