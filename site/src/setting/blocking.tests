import random

fn run(tiles: [Int]) -> Ribbon { Ribbon { family: :rose, tiles } }

test "blocking a tile splits both its runs, and takes any tile that's left alone" {
  rows: List<Ribbon> = [run([0, 1, 2]), run([3, 4, 5]), run([6, 7, 8])]
  columns: List<Ribbon> = [run([0, 3, 6]), run([1, 4, 7]), run([2, 5, 8])]
  expect open_tiles(with_blocked(rows + columns, 0)) == 8
  expect with_blocked(rows + columns, 1)
    == [run([3, 4, 5]), run([6, 7, 8]), run([3, 6]), run([4, 7]), run([5, 8])]
}

test "two squares that share no tile aren't connected" {
  first: List<Ribbon> = [run([0, 1]), run([2, 3]), run([0, 2]), run([1, 3])]
  second: List<Ribbon> = [run([4, 5]), run([6, 7]), run([4, 6]), run([5, 7])]
  expect are_connected(first) and not are_connected(first + second)
}

// Tries patches until one can be cut, as the setter does, and fails if that takes many tries.
pub fn sample_layout(level: Level, edit rng: Rng) -> (Patch, List<Ribbon>) {
  for _ in 0..5 {
    patch = Patch.random(level.radius, edit rng) else continue
    if cut_into_runs(patch, level, edit rng) is some(runs) { return (patch, runs) }
  }

  panic("no layout was found")
}

test "runs have a good length, and each open tile is in two" {
  level = each(Level.gentle, Level.steady, Level.knotty)
  var rng = random.new(each(0..6))
  (patch, runs) = sample_layout(level, edit rng)
  expect runs.all(run => 2 <= run.tiles.size <= level.longest)
  expect runs.count(run => run.tiles.size > level.usual) <= level.longer
  for tile in 0..patch.tiles.size { expect runs.count(run => run.tiles.has(tile)) is 0 | 2 }
  expect open_tiles(runs) * 4 >= patch.tiles.size * 3
}
