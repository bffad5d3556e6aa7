// Help for someone who's stuck: a slip, or the next digit that can be deduced and the reasoning.
import ../setting/puzzle { Puzzle }
import ../sums/clues { Clues }
import ../sums/combinations { none_struck }
import ../sums/deduction {
  allows, is_dead_end, is_spent, is_within, narrow, starting_options, stays_spent,
}
import ../sums/digits { Digit, Digits, Entry, all_digits, blank, no_digits }
import ../sums/strikes { Strikes }
import ./chain { agrees_with, follow, is_stuck, retraced, shortest_chain }
import ./hints { cut_to }
import ./sheet { Sheet }
import ./slips { Slip, comes_first, first_slip, is_right }

pub type Nudge = slip(Slip) | single_note(tile: Int, digit: Digit) | lead(Lead)

// The steps, taken in order, leave only this digit for this tile.
pub data Lead { tile: Int, digit: Digit, steps: List<Step> }

// One look at a stretch, and the options that it leaves for the tiles that later steps use.
pub data Step { stretch: Int, findings: List<Finding> }
pub data Finding { tile: Int, options: Digits }

// The step speaks only of its own stretch's tiles, and never rules out one of their true digits.
spec fn is_true_of(step: Step, solution: [Entry], clues: Clues) -> Bool {
  require solution.size == clues.givens.size

  0 <= step.stretch < clues.stretches.size and every finding in step.findings {
    clues.stretches[step.stretch].tiles.has(finding.tile)
      and finding.options.has(solution[finding.tile])
  }
}

spec fn has_one_note(tile: Int, sheet: Sheet, puzzle: Puzzle) -> Bool {
  require 0 <= tile < puzzle.answer.size

  puzzle.is_writable(tile) and sheet.at(tile).digit == blank and sheet.at(tile).notes.size() == 1
}

spec fn is_narrower(fewer: Digits, more: Digits) -> Bool {
  fewer != more and every digit: Digit {
    if fewer.has(digit) { more.has(digit) }
  }
}

proof fn stays_narrower(fewest: Digits, fewer: Digits, more: Digits) {
  require is_narrower(fewest, fewer) and (fewer == more or is_narrower(fewer, more))
  claim is_narrower(fewest, more)
}

// It's none when there's nothing left to find. `earlier` is a lead that the player has been
// working on, whose tile is kept to if its stretches still settle it.
pub fn nudge_for(puzzle: Puzzle, sheet: Sheet, earlier: Lead? = none) -> Nudge? {
  claim if result is some(:slip(slip)) { comes_first(slip, sheet, puzzle) }

  // Right work is never called a slip, and there's no reasoning while there is one.
  claim if result is not none { (result is some(:slip(_))) == not is_right(sheet, puzzle) }

  // A single note comes before any reasoning, and is that tile's true digit.
  claim if result is some(:single_note(tile, digit)) {
    0 <= tile < puzzle.answer.size
      and has_one_note(tile, sheet, puzzle)
      and sheet.at(tile).notes.has(digit)
      and puzzle.answer[tile] == digit
  }

  claim if result is some(:lead(_)) {
    every tile in 0..puzzle.answer.size { not has_one_note(tile, sheet, puzzle) }
  }

  // A nudge never leads to a wrong digit.
  claim if result is some(:lead(lead)) {
    0 <= lead.tile < puzzle.answer.size and puzzle.answer[lead.tile] == lead.digit
  }

  // Its tile is still empty, and all that it says on the way is true.
  claim if result is some(:lead(lead)) {
    puzzle.is_writable(lead.tile)
      and sheet.at(lead.tile).digit == blank
      and every step in lead.steps { is_true_of(step, puzzle.answer, puzzle.clues) }
  }

  // Whatever a step says of a tile that has notes, it leaves fewer digits than those.
  claim if result is some(:lead(lead)) {
    every step in lead.steps {
      every finding in step.findings {
        mark = sheet.at(finding.tile)
        if puzzle.is_writable(finding.tile) and mark.digit == blank and mark.notes != no_digits {
          is_narrower(finding.options, mark.notes)
        }
      }
    }
  }

  // There's a nudge until the puzzle is solved.
  claim (result is none) == every tile, digit in puzzle.answer {
    not puzzle.is_writable(tile) or sheet.at(tile).digit == digit
  }

  entries = sheet.entries(puzzle)
  if entries == puzzle.answer { return none }
  if first_slip(sheet, puzzle) is some(slip) { return :slip(slip) }

  notes = sheet.notes(puzzle)
  for tile, own in notes {
    if Digit.of(own.sole_digit()) is some(digit) { return :single_note(tile, digit) }
  }

  unnoted = starting_options(entries)
  start = List.filled_by(notes.size, tile => cut_to(notes[tile], unnoted[tile]))
  prove every tile in 0..start.size { (start[tile].size() == 1) == (entries[tile] != blank) }

  prove allows(start, puzzle.answer) and is_within(start, starting_options(puzzle.clues.givens))
  :lead(try lead_from(start, sheet.strikes, puzzle, earlier))
}

// `start` has the options that the player has left for each tile.
fn lead_from(start: [Digits], strikes: Strikes, puzzle: Puzzle, earlier: Lead?) -> Lead? {
  proved require agrees_with(puzzle.answer, puzzle.clues, start, strikes)
  proved require is_within(start, starting_options(puzzle.clues.givens))
  claim if result is some(lead) {
    0 <= lead.tile < start.size
      and start[lead.tile].size() != 1
      and puzzle.answer[lead.tile] == lead.digit
  }

  claim if result is some(lead) {
    every step in lead.steps {
      is_true_of(step, puzzle.answer, puzzle.clues) and narrows(step, start)
    }
  }

  claim if result is none {
    every tile, digit in puzzle.answer { digit == blank or start[tile].size() == 1 }
  }

  clues = puzzle.clues
  kept = if earlier is some(lead) {
    retraced(lead.steps.map(step => step.stretch), lead.tile, clues, start, strikes)
  } else {
    none
  }

  prove every end: List<Digits> {
    every at, stretch in clues.stretches {
      if is_stuck(end, clues, start, strikes) { is_spent(stretch, end, none_struck) }
    }
  } by {
    stays_spent(stretch, end, strikes.at(at))
  }

  prove every end: List<Digits> {
    if is_stuck(end, clues, start, strikes) { is_dead_end(end, clues) }
  }

  prove every end: List<Digits> {
    if is_stuck(end, clues, start, strikes) {
      every tile, digit in puzzle.answer { digit == blank or end[tile].size() == 1 }
    }
  }

  (tile, chain) = try (kept else shortest_chain(clues, start, strikes))
  digit = try Digit.of(follow(chain, clues, start, strikes)[tile].sole_digit())
  Lead { tile, digit, steps: explain(chain, tile, clues, start, strikes) }
}

spec fn narrows(step: Step, start: [Digits]) -> Bool {
  every finding in step.findings {
    0 <= finding.tile < start.size and is_narrower(finding.options, start[finding.tile])
  }
}

fn explain(chain: [Int], goal: Int, clues: Clues, start: [Digits], strikes: Strikes) -> List<Step> {
  require start.size == clues.givens.size
  claim every solution: List<Entry> {
    if agrees_with(solution, clues, start, strikes) {
      every step in result { is_true_of(step, solution, clues) }
    }
  }

  claim every step in result { narrows(step, start) }

  var options: List<Digits> = start, steps = List<Step>()
  for link, stretch in chain {
    invariant is_within(options, start) and every step in steps { narrows(step, start) }
    invariant every solution: List<Entry> {
      if agrees_with(solution, clues, start, strikes) {
        allows(options, solution) and every step in steps { is_true_of(step, solution, clues) }
      }
    }

    spec before = options
    changed = narrow(edit options, clues.stretches[stretch], strikes.at(stretch))
    prove every tile in changed { is_narrower(options[tile], start[tile]) } by {
      stays_narrower(options[tile], before[tile], start[tile])
    }

    later = chain[link + 1..].filter(at => at != stretch).flat_map(at => clues.stretches[at].tiles)
    useful = changed.filter(tile => tile == goal or later.has(tile))
    steps.push(Step {
      stretch,
      findings: useful.map(tile => Finding { tile, options: options[tile] }),
    })
  }

  steps
}

// The tile to select, which for a stretch is its first.
pub fn Nudge.tile(self, clues: Clues) -> Int {
  match self {
    :slip(:digit(tile) | :notes(tile)) | :single_note(tile, _) => tile
    :slip(:strike(at)) => clues.stretches[at].tiles[0]
    :lead(lead) => lead.tile
  }
}

// Whether what it says of the player's pencil work has stopped being so.
pub fn Nudge.is_outdated(self, sheet: Sheet, puzzle: Puzzle) -> Bool {
  match self {
    :slip(:digit(_)) | :lead(_) => false
    :slip(slip) => not slip.is_on(sheet, puzzle)
    :single_note(tile, digit) => sheet.at(tile).notes != Digits.only(digit)
  }
}

pub fn Lead.stretches(self) -> List<Int> { Set.of(@steps.map(step => step.stretch)).keys() }

// The tiles that an explanation speaks of are lettered from A, which is the one that it settles.
pub fn Lead.letter_of(self, tile: Int) -> Text? {
  var named: List<Int> = [@tile]
  for finding in @steps.flat_map(step => step.findings) {
    if not named.has(finding.tile) { named.push(finding.tile) }
  }

  place = try named.find(tile)
  "{Char(u8('A' + place % 26))}{"′".repeat(place / 26)}"
}

// What's known of a tile, as in "is 7 or 9", or "isn't 5" when that's shorter.
pub fn phrase(options: Digits) -> Text {
  if options.size() <= 5 { return "is {either(options.list())}" }
  "isn't {either(all_digits.list().filter(digit => not options.has(digit)))}"
}

fn either(digits: [Digit]) -> Text {
  words = digits.map(digit => "{digit}")
  if words.size < 2 { return words.join("") }
  "{words[..words.size - 1].join(", ")} or {words[words.size - 1]}"
}
