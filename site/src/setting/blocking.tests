import random

fn run(tiles: [Int]) -> Ribbon { Ribbon { family: :rose, tiles } }

test "blocking a tile splits both its runs, and takes any tile that's left alone" {
  rows: List<Ribbon> = [run([0, 1, 2]), run([3, 4, 5]), run([6, 7, 8])]
  columns: List<Ribbon> = [run([0, 3, 6]), run([1, 4, 7]), run([2, 5, 8])]
  expect open_tiles(with_blocked(rows + columns, 0)) == 8
  expect with_blocked(rows + columns, 1)
    == [run([3, 4, 5]), run([6, 7, 8]), run([3, 6]), run([4, 7]), run([5, 8])]
}

test "two squares that share no tile aren't connected" {
  first: List<Ribbon> = [run([0, 1]), run([2, 3]), run([0, 2]), run([1, 3])]
  second: List<Ribbon> = [run([4, 5]), run([6, 7]), run([4, 6]), run([5, 7])]
  expect are_connected(first) and not are_connected(first + second)
}

test "runs have a good length, and each open tile is in two" {
  longest = each(4, 9)
  var rng = random.new(each(0..12))
  patch = Patch.random(4200, edit rng) else return
  runs = cut_into_runs(patch, longest, edit rng) else panic("no layout was found")
  expect runs.all(run => 2 <= run.tiles.size <= longest)
  for tile in 0..patch.tiles.size { expect runs.count(run => run.tiles.has(tile)) is 0 | 2 }
  expect open_tiles(runs) * 2 > patch.tiles.size
}
