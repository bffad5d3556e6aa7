// One puzzle's stopwatch, joined to the device's clock and to the time that's saved.
import tab
import ./puzzle_id { PuzzleKey }
import ./saving
import ./sheet { Sheet }
import ./stopwatch { Stopwatch }
import ./times { Reading }

pub helper clock(key: PuzzleKey) {
  var watch = Stopwatch()
  pub live spent: Duration? = @watch.reading()
  pub live saved: Duration? = saving.spent_on(key)

  pub fn update(is_solved: Bool) {
    @watch.update(Clock.monotonic(), is_in_sight: tab.visible, is_solved: is_solved, saved: @saved)
  }

  // A page that has counted nothing writes nothing, as what a crash took may not be back yet.
  pub fn save_if_ahead(sheet: Sheet) {
    if @spent is some(spent) and spent > (@saved else 0s) {
      saving.save_time(Reading(key, spent, sheet))
    }
  }

  pub fn until_next_tick() -> Duration { @watch.until_next_second() }
}
