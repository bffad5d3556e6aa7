// Which digits can make up one stretch's total. The hints and the setter both reason from this.
//
// A tile's *options* are the digits that haven't been ruled out for it. A *combination* is a set of
// digits with the right size and sum, and it *remains* while it can be dealt out among the tiles so
// that each gets one of its options.
import ./digits { Digit, Digits, Entry, blank, digit_supply, no_digits }

pub const largest_total = 45

pub const none_struck = Set<Digits>()

// A way to fill a stretch: each tile has one of its options, none repeats, and they make the total.
pub spec fn is_filling(entries: [Entry], options: [Digits], total: Int) -> Bool {
  is_deal(entries, options) and entries.sum() == total
}

pub spec fn is_deal(entries: [Entry], options: [Digits]) -> Bool {
  entries.size == options.size
    and (every at, entry in entries { options[at].has(entry) })
    and are_different(entries)
}

pub spec fn are_different(entries: [Entry]) -> Bool {
  every later in 0..entries.size {
    every earlier in 0..later { entries[earlier] != entries[later] }
  }
}

// The digits that a filling uses.
pub spec fn set_of(entries: [Entry]) -> Digits {
  claim every entry in entries { entry == blank or result.has(entry) }
  claim every entry: Entry {
    if result.has(entry) { entries.has(entry) }
  }

  last = entries.last() else return no_digits
  rest = set_of(entries[..entries.size - 1])
  if last == blank { rest } else { rest.including(last) }
}

pub fn combination_of(entries: [Entry]) -> Digits {
  claim result == set_of(entries)

  var set = no_digits
  for entry in entries {
    if entry != blank { set = set.including(entry) }
  }

  set
}

proof fn set_matches_filling(entries: [Entry]) {
  require are_different(entries) and every entry in entries { entry != blank }
  claim set_of(entries).size() == entries.size and set_of(entries).sum() == entries.sum()

  last = entries.last() else return
  rest = entries[..entries.size - 1]
  set_matches_filling(rest)
  one_digit_more(set_of(rest), last)
}

proof fn one_digit_more(set: Digits, digit: Digit) {
  require not set.has(digit)
  claim set.including(digit).size() == set.size() + 1
  claim set.including(digit).sum() == set.sum() + digit
}

// The sets of digits that add up to each total, with the smallest digits first.
type SumTable { rows: List<List<Digits>> }
  claim @rows.size == largest_total + 1
  claim every total, sets in @rows {
    every set: Digits { sets.has(set) == (set.sum() == total) }
  }
  claim every sets in @rows { sets.all_distinct(set => set.bits) }

const sum_table = SumTable.new()

fn SumTable.new() -> SumTable {
  SumTable { rows: List.filled_by(largest_total + 1, total => sets_that_make(total)) }
}

fn sets_that_make(total: Int) -> List<Digits> {
  claim every set: Digits { result.has(set) == (set.sum() == total) }
  claim result.all_distinct(set => set.bits)

  sets = List.filled_by(512, number => Digits.numbered(u16(number)))
  prove every set: Digits { sets[set.bits >> 1] == set and sets.has(set) }
  sets.filter(set => set.sum() == total).sorted_by(set => set.list())
}

pub fn remaining_combinations(options: [Digits], total: Int) -> List<Digits> {
  claim every set in result { set.size() == options.size and set.sum() == total }
  claim every entries: List<Entry> {
    if is_filling(entries, options, total) { result.has(set_of(entries)) }
  }

  // Nothing else is listed, and nothing is listed twice.
  claim every set in result {
    any entries: List<Entry> {
      is_filling(entries, options, total) and set_of(entries) == set
    }
  }

  claim result.all_distinct(set => set.bits)

  prove every entries: List<Entry> {
    every set: Digits {
      if deals_from(entries, set, options) and set.size() == options.size {
        set_of(entries) == set and entries.sum() == set.sum()
      }
    }
  } by {
    deal_uses_all(entries, set, options)
  }

  prove every entries: List<Entry> {
    if is_filling(entries, options, total) {
      set_of(entries).size() == options.size and set_of(entries).sum() == total
    }
  } by {
    set_matches_filling(entries)
  }

  if not 0 <= total <= largest_total { return [] }
  sum_table.rows[total].filter(set => set.size() == options.size and can_deal(set, options))
}

spec fn deals_from(entries: [Entry], set: Digits, options: [Digits]) -> Bool {
  is_deal(entries, options) and every entry in entries { set.has(entry) }
}

proof fn deal_uses_all(entries: [Entry], set: Digits, options: [Digits]) {
  require deals_from(entries, set, options) and set.size() == options.size
  claim set_of(entries) == set and entries.sum() == set.sum()

  set_matches_filling(entries)
  part_is_no_larger(set_of(entries), set)
}

// Whether each tile can be given a different digit of the set, from among its options.
fn can_deal(set: Digits, options: [Digits]) -> Bool {
  claim every entries: List<Entry> {
    if deals_from(entries, set, options) { result }
  }

  claim if result {
    any entries: List<Entry> { deals_from(entries, set, options) }
  }

  prove if options.is_empty() { deals_from([], set, options) }
  last = options.last() else return true
  if is_hopeless(set, options) { return false }
  others = options[..options.size - 1]
  prove every entries: List<Entry> {
    if deals_from(entries, set, options) {
      deals_from(entries[..others.size], set.without(entries[others.size]), others)
    }
  }

  choices = set.shared_with(last)
  for digit in 1..digit_supply + 1 {
    invariant every entries: List<Entry> {
      if deals_from(entries, set, options) { entries[others.size] >= digit }
    }

    if choices.has(digit) and can_deal(set.without(digit), others) {
      prove every rest: List<Entry> {
        if deals_from(rest, set.without(digit), others) { deals_from(rest + [digit], set, options) }
      }

      return true
    }
  }

  false
}

// A quick look, which saves the search from trying every order of a long stretch. A deal is
// hopeless if some tile can take nothing, or if all of them together can take too few digits.
fn is_hopeless(set: Digits, options: [Digits]) -> Bool {
  claim every entries: List<Entry> {
    if deals_from(entries, set, options) { not result }
  }

  var wanted = no_digits
  for at, tile_options in options {
    invariant every entries: List<Entry> {
      if deals_from(entries, set, options) {
        every done in 0..at { wanted.has(entries[done]) }
      }
    }

    choices = set.shared_with(tile_options)
    if choices == no_digits { return true }
    wanted = wanted.joined_with(choices)
  }

  prove every entries: List<Entry> {
    if deals_from(entries, set, options) { wanted.size() >= options.size }
  } by {
    set_matches_filling(entries)
    part_is_no_larger(set_of(entries), wanted)
  }

  wanted.size() < options.size
}

proof fn part_is_no_larger(part: Digits, whole: Digits) {
  require every entry: Entry {
    if part.has(entry) { whole.has(entry) }
  }

  claim part.size() <= whole.size()
  claim if part.size() == whole.size() { part == whole }
}

// Some way of filling the stretch has this digit at this place, and its combination isn't struck.
pub spec fn can_take(
  at: Int,
  digit: Entry,
  options: [Digits],
  total: Int,
  struck: Set<Digits>,
) -> Bool {
  any entries: List<Entry> {
    is_filling(entries, options, total)
      and not struck.has(set_of(entries))
      and entries.get(at) == digit
  }
}

// Keeps only the options that some way of filling the stretch uses, without a struck combination.
pub fn narrowed(options: [Digits], total: Int, struck: Set<Digits>) -> List<Digits> {
  claim result.size == options.size
  claim every entries: List<Entry> {
    if is_filling(entries, options, total) and not struck.has(set_of(entries)) {
      is_filling(entries, result, total)
    }
  }

  claim every at, kept in result {
    every digit: Digit {
      kept.has(digit) == can_take(at, digit, options, total, struck)
    }
  }

  combinations = remaining_combinations(options, total).filter(set => not struck.has(set))
  prove every set in combinations {
    every entries: List<Entry> {
      if deals_from(entries, set, options) {
        is_filling(entries, options, total) and set_of(entries) == set
      }
    }
  } by {
    deal_uses_all(entries, set, options)
  }

  List.filled_by(options.size, at => usable_digits(at, options, combinations))
}

fn usable_digits(at: Int, options: [Digits], combinations: [Digits]) -> Digits {
  require 0 <= at < options.size
  claim every entries: List<Entry> {
    if is_deal(entries, options) and combinations.has(set_of(entries)) { result.has(entries[at]) }
  }

  claim every digit: Digit {
    if result.has(digit) {
      any set in combinations {
        any entries: List<Entry> { deals_from(entries, set, options) and entries[at] == digit }
      }
    }
  }

  var usable = no_digits
  for digit in 1..digit_supply + 1 {
    invariant every entries: List<Entry> {
      if is_deal(entries, options) and combinations.has(set_of(entries)) and entries[at] < digit {
        usable.has(entries[at])
      }
    }

    if not options[at].has(digit) { continue }
    trial = with_placed(digit, at, options)
    if combinations.any(set => set.has(digit) and can_deal(set, trial)) {
      usable = usable.including(digit)
    }
  }

  usable
}

// The options that are left once a digit is placed on one tile.
fn with_placed(digit: Digit, at: Int, options: [Digits]) -> List<Digits> {
  require 0 <= at < options.size
  claim every entries: List<Entry> {
    if is_deal(entries, options) and entries[at] == digit { is_deal(entries, result) }
  }

  claim every entries: List<Entry> {
    if is_deal(entries, result) and options[at].has(digit) {
      is_deal(entries, options) and entries[at] == digit
    }
  }

  List.filled_by(options.size, other => {
    if other == at { Digits.only(digit) } else { options[other].without(digit) }
  })
}
