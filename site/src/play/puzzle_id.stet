// A level and a patch number name a puzzle, so an address that has both is enough to share it.
import json { Json }
import locale
import time
import ../setting/level { Level }

const last_number = 99_999_999

pub type PatchNumber = Int where 1 <= it <= last_number

pub data PuzzleId { level: Level, number: PatchNumber }
pub PuzzleId is Json

pub fn PuzzleId.parse(level: Str, number: Str) -> PuzzleId? {
  PuzzleId { level: try Level.from_name(level), number: try PatchNumber.of(try number.to_int()) }
}

// Six digits are few enough to read out to a friend.
pub fn PuzzleId.fresh(level: Level) -> PuzzleId {
  PuzzleId { level, number: 1 + Random.below(999_999) }
}

pub fn PuzzleId.address(self) -> Href { "?level={@level.name}&patch={@number}" }

pub fn PuzzleId.title(self) -> Text { "{@level.title}, patch {@number}" }

// What a saved game or time is found by. The totals are a fingerprint. If a later setter made
// another puzzle from the same id, they wouldn't match, and the old digits wouldn't be laid on it.
pub data PuzzleKey { id: PuzzleId, totals: List<Int> }

// Each day has a patch of its own, whose number spells the date.
pub fn todays_number() -> PatchNumber {
  now = Clock.now()
  number_of_day(locale.local_date(now) else time.date(now))
}

fn number_of_day(day: time.Date) -> PatchNumber {
  (day.year * 10_000 + day.month * 100 + day.day).clamp(1, last_number)
}

expect PuzzleId.parse("tricky", "42") == PuzzleId { level: :tricky, number: 42 }
expect PuzzleId.parse("fiendish", "42") is none
expect PuzzleId.parse("gentle", each("", "0", "-3", "1.5", "100000000")) is none
expect time.Date.parse("2027-01-09").map(day => Int(number_of_day(day))) == 20270109
