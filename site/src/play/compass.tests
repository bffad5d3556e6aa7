import ../setting/level { Level }
import ../setting/setter { set_puzzle }

pub fn expect_all_reachable(sample: Puzzle) {
  leads = List.filled_by(
    sample.answer.size,
    tile => Heading.all.filter_map(heading => step(tile, heading, sample)),
  )
  for start in sample.open_tiles() {
    var reached: List<Int> = [start], done = 0
    while done < reached.size {
      for next in leads[reached[done]] {
        if not reached.has(next) { reached.push(next) }
      }

      done += 1
    }

    expect reached.sorted() == sample.open_tiles()
  }
}

test "the arrows lead from any open tile to every other" {
  set_time_limit(120s)
  for seed in 0..100 { expect_all_reachable(set_puzzle(:gentle, seed)) }
  for seed in 0..10 { expect_all_reachable(set_puzzle(:steady, seed)) }
  for level in [Level.tricky, :knotty] { expect_all_reachable(set_puzzle(level, 2)) }
}

test "each arrow goes its own way on the screen" {
  sample = set_puzzle(:gentle, 1)
  middle = middle_tile(sample) else panic("no tile is open")
  here = sample.patch.tiles[middle].center()
  ends = Heading.all.filter_map(heading => step(middle, heading, sample))
  [up, down, left, right] = ends.map(tile => sample.patch.tiles[tile].center()) else panic("stuck")
  expect up.y < here.y < down.y and left.x < here.x < right.x
}
