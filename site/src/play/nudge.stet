// Help for someone who's stuck: the next digit that can be deduced, with the reasoning behind it.
import ../setting/puzzle { Puzzle }
import ../sums/clues { Clues, solves }
import ../sums/deduction { allows, is_spent, is_within, narrow, starting_options }
import ../sums/digits { Digit, Digits, Entry, all_digits, blank }
import ../sums/foresight { next_round }

// Explanations are compared for this many tiles, and the shortest is used.
const tiles_compared = 5

pub type Nudge = mistake(tile: Int) | lead(Lead)

// The steps, taken in order, leave only this digit for this tile.
pub data Lead { tile: Int, digit: Digit, steps: List<Step> }

// One look at a stretch, and the options that it leaves for the tiles that later steps use.
pub data Step { stretch: Int, findings: List<Finding> }
pub data Finding { tile: Int, options: Digits }

// The step speaks only of its own stretch's tiles, and never rules out one of their true digits.
spec fn is_true_of(step: Step, solution: [Entry], clues: Clues) -> Bool {
  require solution.size == clues.givens.size

  0 <= step.stretch < clues.stretches.size and every finding in step.findings {
    clues.stretches[step.stretch].tiles.has(finding.tile)
      and finding.options.has(solution[finding.tile])
  }
}

// It's none when there's nothing left to find.
pub fn nudge_for(puzzle: Puzzle, entries: [Entry]) -> Nudge? {
  require entries.size == puzzle.answer.size
  claim if result is some(:mistake(tile)) {
    0 <= tile < entries.size and entries[tile] != blank and entries[tile] != puzzle.answer[tile]
  }

  // If any digit is wrong, that's what it's about.
  claim (result is some(:mistake(_)))
    == any tile, entry in entries { entry != blank and entry != puzzle.answer[tile] }

  // A nudge never leads to a wrong digit.
  claim if result is some(:lead(lead)) {
    0 <= lead.tile < entries.size and puzzle.answer[lead.tile] == lead.digit
  }

  // Its tile is still empty, and all that it says on the way is true.
  claim if result is some(:lead(lead)) {
    entries[lead.tile] == blank
      and every step in lead.steps { is_true_of(step, puzzle.answer, puzzle.clues) }
  }

  // On a board that has its given digits, there's a nudge until the puzzle is solved.
  claim if every tile, given in puzzle.clues.givens { given == blank or entries[tile] == given } {
    (result is none) == (entries == puzzle.answer)
  }

  for tile, entry in entries {
    if entry != blank and entry != puzzle.answer[tile] { return :mistake(tile) }
  }

  clues = puzzle.clues
  (tile, chain) = try shortest_chain(clues, entries)
  digit = Digit.of(follow(chain, clues, entries)[tile].sole_digit())
    else panic("the chain left its tile open")
  :lead(Lead { tile, digit, steps: explain(chain, tile, clues, entries) })
}

// A chain is a list of stretches to look at in turn. These are the options that it leaves.
fn follow(chain: [Int], clues: Clues, entries: [Entry]) -> List<Digits> {
  require entries.size == clues.givens.size
  claim every solution: List<Entry> {
    if solves(solution, clues) and allows(starting_options(entries), solution) {
      allows(result, solution)
    }
  }

  var options = starting_options(entries)
  for at in chain { narrow(edit options, clues.stretches[at]) }
  options
}

// No stretch can narrow these options, and they settle none of the empty tiles.
spec fn is_stuck(options: [Digits], clues: Clues, entries: [Entry]) -> Bool {
  require entries.size == clues.givens.size

  is_progress(options, clues, entries)
    and (every stretch in clues.stretches { is_spent(stretch, options) })
    and every tile, entry in entries { entry != blank or options[tile].size() != 1 }
}

// These options keep to the digits that are placed, and lose no solution that has those digits.
spec fn is_progress(options: [Digits], clues: Clues, entries: [Entry]) -> Bool {
  require entries.size == clues.givens.size

  is_within(options, starting_options(entries)) and every solution: List<Entry> {
    if solves(solution, clues) and allows(starting_options(entries), solution) {
      allows(options, solution)
    }
  }
}

// One of the tiles that take the fewest rounds to settle, and a chain that settles it.
fn shortest_chain(clues: Clues, entries: [Entry]) -> (Int, List<Int>)? {
  require entries.size == clues.givens.size
  claim if result is some((tile, _)) { 0 <= tile < entries.size and entries[tile] == blank }
  claim if result is some((tile, _)) {
    any stretch in clues.stretches { stretch.tiles.has(tile) }
  }

  claim if result is none {
    any options: List<Digits> { is_stuck(options, clues, entries) }
  }

  var options = starting_options(entries), rounds = 0
  while newly_settled(options, entries).is_empty() {
    invariant is_progress(options, clues, entries)
    invariant every tile, entry in entries {
      entry != blank
        or options[tile].size() != 1
        or any stretch in clues.stretches { stretch.tiles.has(tile) }
    }

    next = next_round(clues, options)
    if next == options { return none }
    options = next
    rounds += 1
  }

  var settled = newly_settled(options, entries)
  settled.truncate(tiles_compared)
  chains =
    settled.map(tile => (tile, trimmed(full_chain(tile, rounds, clues), tile, clues, entries)))
  chains.min_by(((_, chain)) => chain.size)
}

// The empty tiles that have one option left.
fn newly_settled(options: [Digits], entries: [Entry]) -> List<Int> {
  require options.size == entries.size
  claim every tile in result { 0 <= tile < entries.size }
  claim every tile, entry in entries {
    result.has(tile) == (entry == blank and options[tile].size() == 1)
  }

  List
    .filled_by(entries.size, tile => Int(tile))
    .filter(tile => entries[tile] == blank and options[tile].size() == 1)
}

// Every stretch that could bear on a tile within this many rounds, with the farthest first.
fn full_chain(tile: Int, rounds: Int, clues: Clues) -> List<Int> {
  var chain = List<Int>(), reach = clues.stretches_at(tile)
  for _ in 0..rounds {
    chain = reach + chain
    crossing =
      reach.flat_map(at => clues.stretches[at].tiles).flat_map(it => clues.stretches_at(it))
    reach = Set.of(crossing).keys()
  }

  chain
}

// Drops each link that the tile can be settled without.
fn trimmed(take chain: List<Int>, tile: Int, clues: Clues, entries: [Entry]) -> List<Int> {
  var at = 0
  while at < chain.size {
    shorter = chain[..at] + chain[at + 1..]
    if follow(shorter, clues, entries)[tile].size() == 1 { chain = shorter } else { at += 1 }
  }

  chain
}

fn explain(chain: [Int], goal: Int, clues: Clues, entries: [Entry]) -> List<Step> {
  require entries.size == clues.givens.size
  claim every solution: List<Entry> {
    if solves(solution, clues) and allows(starting_options(entries), solution) {
      every step in result { is_true_of(step, solution, clues) }
    }
  }

  var options = starting_options(entries), steps = List<Step>()
  for link, stretch in chain {
    invariant options.size == entries.size
    invariant every solution: List<Entry> {
      if solves(solution, clues) and allows(starting_options(entries), solution) {
        allows(options, solution) and every step in steps { is_true_of(step, solution, clues) }
      }
    }

    changed = narrow(edit options, clues.stretches[stretch])
    later = chain[link + 1..].filter(at => at != stretch).flat_map(at => clues.stretches[at].tiles)
    useful = changed.filter(tile => tile == goal or later.has(tile))
    steps.push(Step {
      stretch,
      findings: useful.map(tile => Finding { tile, options: options[tile] }),
    })
  }

  steps
}

pub fn Nudge.tile(self) -> Int {
  match self {
    :mistake(tile) => tile
    :lead(lead) => lead.tile
  }
}

pub fn Lead.stretches(self) -> List<Int> { Set.of(@steps.map(step => step.stretch)).keys() }

// The tiles that an explanation speaks of are lettered from A, which is the one that it settles.
pub fn Lead.letter_of(self, tile: Int) -> Text? {
  var named: List<Int> = [@tile]
  for finding in @steps.flat_map(step => step.findings) {
    if not named.has(finding.tile) { named.push(finding.tile) }
  }

  place = try named.find(tile)
  "{Char(u8('A' + place % 26))}{"′".repeat(place / 26)}"
}

// What's known of a tile, as in "is 7 or 9", or "isn't 5" when that's shorter.
pub fn phrase(options: Digits) -> Text {
  if options.size() <= 5 { return "is {either(options.list())}" }
  "isn't {either(all_digits.list().filter(digit => not options.has(digit)))}"
}

fn either(digits: [Digit]) -> Text {
  words = digits.map(digit => "{digit}")
  if words.size < 2 { return words.join("") }
  "{words[..words.size - 1].join(", ")} or {words[words.size - 1]}"
}
