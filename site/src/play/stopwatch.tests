expect [0s, 999ms, 7s, 59.999s, 1m, 12m + 34s, 1h - 1us].map(clock_text)
  == ["0:00", "0:00", "0:07", "0:59", "1:00", "12:34", "59:59"]

expect [1h, 1h + 2m + 3s, 100h + 59m].map(clock_text) == ["1:00:00", "1:02:03", "100:59:00"]

test "a sleep counts for nothing, however long it is, and the stopwatch then runs on" {
  (start, nap) = (Clock.monotonic(), each(2001ms, 10s, 9h))
  var watch = Stopwatch()
  for passed in [0s, 1s, 1s + nap, 1250ms + nap] {
    watch.update(start + passed, is_in_sight: true, is_solved: false, saved: none)
  }

  expect watch.reading() == 1250ms and watch.until_next_second() == 750ms
}
