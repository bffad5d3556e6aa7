// A roundish piece of a Penrose tiling, with its ribbons.
import random { Rng }
import ./fit { are_apart, is_rim, keeps_clear_of_itself, rim_of }
import ./pentagrid { Pentagrid }
import ./ribbon { Ribbon, trace_ribbons }
import ./tile { Point, Tile, edge_length }

pub type Patch {
  pub readonly tiles: List<Tile>,
  pub readonly rim: List<Point>,
  pub readonly ribbons: List<Ribbon>,
}
  // No two tiles overlap.
  claim every later in 0..@tiles.size {
    every earlier in 0..later { are_apart(@tiles[earlier], @tiles[later]) }
  }
  // There are no gaps, since each side of a tile meets another tile or is part of the one rim, and
  // that never touches itself.
  claim is_rim(@rim, @tiles)
  claim keeps_clear_of_itself(@rim)
  // Each ribbon steps across parallel edges from rim to rim, and every tile is on exactly two.
  claim every ribbon in @ribbons { ribbon.is_traced(@tiles) }
  claim every tile in 0..@tiles.size { @ribbons.count(ribbon => ribbon.tiles.has(tile)) == 2 }
  claim every ribbon in @ribbons {
    every tile in ribbon.tiles { 0 <= tile < @tiles.size }
  }
  // Those two cross it, one over each pair of its parallel edges.
  claim every at, tile in @tiles {
    every family in [tile.family, tile.second_family()] {
      any ribbon in @ribbons { ribbon.family == family and ribbon.tiles.has(at) }
    }
  }

// This is the only way to make a patch. It's none if the tiles don't fit together as one.
pub fn Patch.of(tiles: [Tile]) -> Patch? {
  claim if result is some(patch) { patch.tiles == tiles }

  for later in 0..tiles.size {
    if tiles[..later].any(earlier => not are_apart(earlier, tiles[later])) { return none }
  }

  rim = try rim_of(tiles)
  if not keeps_clear_of_itself(rim) { return none }
  ribbons = trace_ribbons(tiles)
  if not ribbons.all(ribbon => ribbon.is_traced(tiles)) { return none }
  for at, tile in tiles {
    if ribbons.count(ribbon => ribbon.tiles.has(at)) != 2 { return none }
    for family in [tile.family, tile.second_family()] {
      if not ribbons.any(ribbon => ribbon.family == family and ribbon.tiles.has(at)) { return none }
    }
  }

  Patch { tiles, rim, ribbons }
}

// Now and then the circle cuts off a tile that only touches the rest at a corner, and this is none.
pub fn Patch.random(radius: Int, edit rng: Rng) -> Patch? {
  var tiles = without_spikes(cut_circle(radius, edit rng))
  tiles.sort_by(tile => (tile.center().y, tile.center().x))
  Patch.of(tiles)
}

// The origin is always a corner, and only a few hundred patches are centered on a corner. So the
// tiling is slid a little before the circle is cut.
fn cut_circle(radius: Int, edit rng: Rng) -> List<Tile> {
  tiles = Pentagrid.random(edit rng).tiles_within(radius + 2 * edge_length)
  slide = Point {
    x: rng.between(-edge_length, edge_length),
    y: rng.between(-edge_length, edge_length),
  }

  slid = tiles.map(tile => Tile { ..tile, corner: tile.corner.plus(slide) })
  slid.filter(tile => tile.center().length_squared() <= radius * radius)
}

// Drops the tiles that are alone on one of their ribbons, since they could never hold a digit.
fn without_spikes(take tiles: List<Tile>) -> List<Tile> {
  while trace_ribbons(tiles).first_where(ribbon => ribbon.tiles.size == 1) is some(lone) {
    _ = tiles.remove(lone.tiles[0])
  }

  tiles
}

pub fn Patch.ribbons_through(self, tile: Int) -> List<Ribbon> {
  claim if 0 <= tile < @tiles.size { result.size == 2 }
  claim every ribbon in result { ribbon.tiles.has(tile) }

  prove if 0 <= tile < @tiles.size { @ribbons.count(ribbon => ribbon.tiles.has(tile)) == 2 }
  @ribbons.filter(ribbon => ribbon.tiles.has(tile))
}
