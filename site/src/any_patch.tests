// What has to hold for whichever patch a link names. `stet test --for 10m` tries many more.
import ./drawing/tags { expect_clear_tags }
import ./play/compass { expect_all_reachable }
import ./play/puzzle_id { PuzzleId }
import ./setting/in_wasm { set_parts }

test "any link gives a puzzle whose totals are clear, and whose tiles the arrows reach" (
  id: PuzzleId,
) {
  set_time_limit(120s)
  puzzle = set_parts(id.level, id.number).assemble() else panic("the page would refuse it")
  expect_clear_tags(puzzle)
  expect_all_reachable(puzzle)
}
