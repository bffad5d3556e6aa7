// A ribbon is what you trace by entering a tile at one edge and leaving by the parallel one.
import ./tile { Family, Point, Tile }

// Its tiles are given by their places in the patch, in order from one end to the other.
pub data Ribbon { family: Family, tiles: List<Int> }

// The edges by which this family's ribbon enters and leaves a tile, each given by where it starts.
pub fn gates(tile: Tile, family: Family) -> (Point, Point) {
  if family == tile.family {
    (tile.corner, tile.corner.plus(tile.second_family().edge()))
  } else {
    (tile.corner.plus(tile.family.edge()), tile.corner)
  }
}

pub fn leads_to(from: Tile, to: Tile, family: Family) -> Bool {
  from.has_family(family) and to.has_family(family) and gates(from, family).1 == gates(to, family).0
}

pub fn trace_ribbons(tiles: [Tile]) -> List<Ribbon> {
  var ribbons = List<Ribbon>()
  for family in Family.all {
    for at, tile in tiles {
      if tile.has_family(family) and not tiles.any(other => leads_to(other, tile, family)) {
        ribbons.push(trace_from(at, family, tiles))
      }
    }
  }

  ribbons
}

fn trace_from(start: Int, family: Family, tiles: [Tile]) -> Ribbon {
  var path = List<Int>(), next: Int? = start
  while next is some(at) {
    path.push(at)
    next = tiles.find_where(other => leads_to(tiles[at], other, family))
  }

  Ribbon { family, tiles: path }
}

// Whether each tile leads to the next, and the ribbon can't be continued at either end.
pub fn Ribbon.is_traced(self, tiles: [Tile]) -> Bool {
  if @tiles.is_empty() or @tiles.any(at => not 0 <= at < tiles.size) { return false }
  for step in 1..@tiles.size {
    if not leads_to(tiles[@tiles[step - 1]], tiles[@tiles[step]], @family) { return false }
  }

  (first, last) = (tiles[@tiles[0]], tiles[@tiles[@tiles.size - 1]])
  first.has_family(@family)
    and not tiles.any(other => leads_to(other, first, @family) or leads_to(last, other, @family))
}
