// How long a puzzle has been on the screen and unsolved.

// A page isn't told when its device sleeps, and on some devices the monotonic clock runs on. A
// running stopwatch is updated every second, so a longer gap than this is taken for sleep.
const longest_gap = 2s

// `is_timed` is false while all that's known is a solved board that was saved without a time.
pub type Stopwatch { spent: Duration, is_timed: Bool, running_since: MonotonicTime? }
  claim @spent >= 0s

pub fn Stopwatch.new() -> Stopwatch {
  claim result.spent == 0s and result.running_since is none and result.reading() is none

  Stopwatch { spent: 0s, is_timed: false, running_since: none }
}

pub fn Stopwatch.reading(self) -> Duration? {
  if @is_timed { @spent } else { none }
}

// Counts the time since the last update. A board that's found solved may have been solved at any
// point since then, so none of that time counts, and a move has to begin with an update.
pub fn Stopwatch.update(
  edit self,
  now: MonotonicTime,
  is_in_sight: Bool,
  is_solved: Bool,
  saved: Duration?,
) {
  // The clock never goes back, and once it shows a time it always does.
  claim if (old self).reading() is some(before) { @reading() is some(after) and after >= before }

  // It counts nothing if the board is solved, or was solved or out of sight at the last update.
  spec uncounted = max(old @spent, saved else 0s)
  claim (@running_since == now) == (is_in_sight and not is_solved)
  claim @running_since is none or @running_since == now
  claim if is_solved or old @running_since is none { @spent == uncounted }

  // Otherwise it counts all that has passed, unless that's over two seconds. Time that another tab
  // has saved isn't counted twice.
  claim if not is_solved and old @running_since is some(since) {
    passed = now - since
    @spent == if 0s <= passed <= 2s { max(old @spent + passed, saved else 0s) } else { uncounted }
  }

  // Only a solved board that has never had a time shows none.
  claim @reading()
    == if is_solved and saved is none and (old self).reading() is none {
      none
    } else {
      some(@spent)
    }

  if @running_since is some(since) and not is_solved and 0s <= now - since <= longest_gap {
    @spent += now - since
  }

  // Another tab may have counted the same time, so what's saved is caught up with, and not added.
  if saved is some(theirs) { @spent = max(@spent, theirs) }
  @is_timed = @is_timed or not is_solved or saved is not none
  @running_since = if is_in_sight and not is_solved { now } else { none }
}

pub fn Stopwatch.until_next_second(self) -> Duration { @spent.round_down(1s) + 1s - @spent }

pub fn clock_text(spent: Duration) -> Text {
  seconds = spent.seconds()
  (hours, minutes, rest) = (seconds / 3600, seconds / 60 % 60, (seconds % 60).zero_pad(2))
  if hours == 0 { "{minutes}:{rest}" } else { "{hours}:{minutes.zero_pad(2)}:{rest}" }
}
