import random

fn sample_tiles(seed: Int, radius: Int) -> List<Tile> {
  var rng = random.new(seed)
  Pentagrid.random(edit rng).tiles_within(radius)
}

// The tiles' angles at each corner that's well inside the radius, in tenths of a turn.
fn angles_at_corners(tiles: [Tile], radius: Int) -> List<List<Int>> {
  var angles = Map<Point, List<Int>>()
  for tile in tiles {
    for at, corner in tile.corners() {
      if corner.length_squared() > (radius - edge_length).pow(2) { continue }
      opening = if tile.shape == :fat { 2 } else { 4 }
      angles.get_or_insert(corner, []).push(if at % 2 == 0 { opening } else { 5 - opening })
    }
  }

  angles.values().map(around => around.sorted())
}

test "every corner is one of the seven that a Penrose tiling has" (seed: u32) {
  penrose_corners: List<List<Int>> = [
    [2, 2, 2, 2, 2],
    [1, 1, 2, 2, 2, 2],
    [1, 1, 1, 1, 2, 2, 2],
    [2, 2, 2, 4],
    [2, 4, 4],
    [3, 3, 4],
    [1, 1, 2, 3, 3],
  ]

  corners = angles_at_corners(sample_tiles(seed, 5000), 5000)
  expect corners.size > 50
  expect corners.all(angles => penrose_corners.has(angles))
}

test "the tiles fill the circle, and the fat outnumber the thin by the golden ratio" {
  tiles = sample_tiles(7, 30_000)
  fat = F64(tiles.count(tile => tile.shape == :fat))
  thin = F64(tiles.size) - fat
  expect (fat / thin - 1.618).abs() < 0.02
  expect ((fat * 0.951 + thin * 0.588) / (3.1416 * 30.0 * 30.0) - 1.0).abs() < 0.01
}

test "the middle of the tiling, slid a few tiles in any direction, never matches itself" {
  tiles = sample_tiles(7, 20_000)
  all = Set.of(tiles)
  middle = tiles.filter(tile => tile.center().length_squared() < 12_000.pow(2))
  for other in tiles {
    slide = other.corner.minus(middle[0].corner)
    if not 0 < slide.length_squared() < 7000.pow(2) { continue }
    expect middle.any(tile => not all.has(Tile { ..tile, corner: tile.corner.plus(slide) }))
  }
}

test "different seeds give different tilings" {
  expect sample_tiles(1, 4000) == sample_tiles(1, 4000)
  expect sample_tiles(1, 4000) != sample_tiles(2, 4000)
}
