// Deduction as a person does it, with only so much held in the head between one digit and the next.
//
// In the first round, each tile is narrowed by its own two stretches and the digits already placed.
// Each further round builds on the options that the last one left, as pencil marks would.
import ./clues { Clues }
import ./combinations { narrowed }
import ./deduction { starting_options }
import ./digits { Digits, Entry, blank }

pub fn next_round(clues: Clues, options: [Digits]) -> List<Digits> {
  var next: List<Digits> = options
  for stretch in clues.stretches {
    kept = narrowed(stretch.pick(options), stretch.total)
    for at, tile in stretch.tiles { next[tile] = next[tile].shared_with(kept[at]) }
  }

  next
}

// Goes on placing digits for as long as one can be found within this many rounds.
pub fn solve_with_foresight(clues: Clues, take entries: List<Entry>, rounds: Int) -> List<Entry> {
  while more_digits(clues, entries, rounds) is some(more) { entries = more }
  entries
}

fn more_digits(clues: Clues, entries: [Entry], rounds: Int) -> List<Entry>? {
  var options = starting_options(entries)
  for _ in 0..rounds {
    options = next_round(clues, options)
    found = options.map(left => left.sole_digit())
    if found.count(entry => entry != blank) > entries.count(entry => entry != blank) {
      return found
    }
  }

  none
}
