// The supply of digits, and sets of them.
import json { Json }

pub const digit_supply = 9

pub type Digit = Int where 1 <= it <= digit_supply

// What's written on a tile, which is a digit or else `blank`.
pub type Entry = Int where 0 <= it <= digit_supply

pub const blank = 0

// A set of digits, as one bit for each. The setter goes through millions of these.
pub type Digits { pub readonly bits: u16 } where bits < 1024 and (bits & 1) == 0
pub Digits is Json

pub const no_digits = Digits { bits: 0 }
pub const all_digits = Digits { bits: 0b11_1111_1110 }

pub fn Digits.of(digits: [Digit]) -> Digits {
  var set = no_digits
  for digit in digits { set = set.including(digit) }
  set
}

pub fn Digits.only(digit: Digit) -> Digits {
  claim every other: Entry { result.has(other) == (other == digit) }

  Digits { bits: u16(1) << digit }
}

// Each of the 512 sets has a number of its own.
pub fn Digits.numbered(number: u16) -> Digits {
  require number < 512

  Digits { bits: number << 1 }
}

pub fn Digits.has(self, entry: Entry) -> Bool { ((@bits >> entry) & 1) == 1 }

pub fn Digits.including(self, digit: Digit) -> Digits {
  claim every other: Entry { result.has(other) == (other == digit or @has(other)) }

  Digits { bits: @bits | (u16(1) << digit) }
}

pub fn Digits.without(self, entry: Entry) -> Digits {
  claim every other: Entry { result.has(other) == (other != entry and @has(other)) }

  Digits { bits: @bits & ~(u16(1) << entry) }
}

pub fn Digits.shared_with(self, other: Digits) -> Digits {
  claim every entry: Entry { result.has(entry) == (@has(entry) and other.has(entry)) }

  Digits { bits: @bits & other.bits }
}

pub fn Digits.joined_with(self, other: Digits) -> Digits {
  claim every entry: Entry { result.has(entry) == (@has(entry) or other.has(entry)) }

  Digits { bits: @bits | other.bits }
}

pub fn Digits.size(self) -> Int { @bits.count_ones() }

pub fn Digits.sum(self) -> Int {
  var sum = 0
  for digit in 1..=digit_supply {
    if @has(digit) { sum += digit }
  }

  sum
}

// The digits, from the smallest up.
pub fn Digits.list(self) -> List<Digit> {
  var digits = List<Digit>()
  for digit in 1..=digit_supply {
    if @has(digit) { digits.push(digit) }
  }

  digits
}

// The set's only digit, or `blank` if it has several or none.
pub fn Digits.sole_digit(self) -> Entry {
  claim (result != blank) == (@size() == 1)
  claim if result != blank {
    every entry: Entry { @has(entry) == (entry == result) }
  }

  if @bits.is_power_of_two() { @bits.trailing_zeros() } else { blank }
}

test "a set agrees with a sorted list" (digits: List<Digit>, dropped: Entry) {
  set = Digits.of(digits).without(dropped)
  expected =
    [1, 2, 3, 4, 5, 6, 7, 8, 9].filter(n => digits.any(digit => digit == n) and n != dropped)
  expect set.list().map(digit => Int(digit)) == expected
  expect set.size() == expected.size and set.sum() == expected.sum()
  expect set.sole_digit() == if expected.size == 1 { expected[0] } else { blank }
}
