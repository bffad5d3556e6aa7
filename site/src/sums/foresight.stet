// Deduction as a person does it, with only so much held in the head between one digit and the next.
//
// In the first round, each tile is narrowed by its own two stretches and the digits already placed.
// Each further round builds on the options that the last one left, as pencil marks would.
import ./clues { Clues, Stretch, solves }
import ./combinations { narrowed }
import ./deduction { allows, is_usable, starting_options }
import ./digits { Digit, Digits, Entry, blank }
import ./strikes { Strikes, no_strikes, spares }

// None of these stretches would cross out this digit for this tile.
pub spec fn is_spared(
  digit: Digit,
  tile: Int,
  stretches: [Stretch],
  options: [Digits],
  strikes: Strikes,
) -> Bool {
  require every stretch in stretches {
    every own in stretch.tiles { 0 <= own < options.size }
  }

  every number, stretch in stretches {
    every at, own in stretch.tiles {
      own != tile or is_usable(digit, at, stretch, options, strikes.at(number))
    }
  }
}

pub spec fn is_round(before: [Digits], after: [Digits], clues: Clues, strikes: Strikes) -> Bool {
  before.size == clues.givens.size and after.size == before.size and every tile, left in after {
    every digit: Digit {
      left.has(digit)
        == (before[tile].has(digit) and is_spared(digit, tile, clues.stretches, before, strikes))
    }
  }
}

pub fn next_round(clues: Clues, options: [Digits], strikes: Strikes) -> List<Digits> {
  require options.size == clues.givens.size
  claim is_round(options, result, clues, strikes)
  claim every entries: List<Entry> {
    if solves(entries, clues) and allows(options, entries) and spares(strikes, entries, clues) {
      allows(result, entries)
    }
  }

  var next: List<Digits> = options
  for done, stretch in clues.stretches {
    invariant next.size == options.size and every tile, left in next {
      every digit: Digit {
        left.has(digit)
          == (options[tile].has(digit)
            and is_spared(digit, tile, clues.stretches[..done], options, strikes))
      }
    }

    kept = narrowed(stretch.pick(options), stretch.total, strikes.at(done))
    prove every tile in 0..options.size {
      every digit: Digit {
        is_spared(digit, tile, clues.stretches[..done + 1], options, strikes)
          == (is_spared(digit, tile, clues.stretches[..done], options, strikes)
            and every at, own in stretch.tiles { own != tile or kept[at].has(digit) })
      }
    }

    spec before = next
    for at, tile in stretch.tiles {
      invariant next.size == options.size and every other, left in next {
        every digit: Digit {
          left.has(digit)
            == (before[other].has(digit) and every earlier in 0..at {
              stretch.tiles[earlier] != other or kept[earlier].has(digit)
            })
        }
      }

      next[tile] = next[tile].shared_with(kept[at])
    }
  }

  next
}

// Goes on placing digits for as long as one can be found within this many rounds.
pub fn solve_with_foresight(clues: Clues, take entries: List<Entry>, rounds: Int) -> List<Entry> {
  while more_digits(clues, entries, rounds) is some(more) { entries = more }
  entries
}

fn more_digits(clues: Clues, entries: [Entry], rounds: Int) -> List<Entry>? {
  var options = starting_options(entries)
  for _ in 0..rounds {
    options = next_round(clues, options, no_strikes)
    found = options.map(left => left.sole_digit())
    if found.count(entry => entry != blank) > entries.count(entry => entry != blank) {
      return found
    }
  }

  none
}
