// What it means for tiles to meet without gaps or overlaps.
import ./tile { Family, Point, Tile, edge_length }

// Whether a straight line can be drawn with one tile on each side of it.
pub fn are_apart(a: Tile, b: Tile) -> Bool {
  Family.all.any(family => lies_before(a, b, family) or lies_before(b, a, family))
}

fn lies_before(a: Tile, b: Tile, family: Family) -> Bool {
  a.corners().all(p => b.corners().all(q => family.across(p) <= family.across(q)))
}

// One side of a tile or of a patch, going clockwise round it.
pub data Side { from: Point, to: Point }

pub fn sides_of(outline: [Point]) -> List<Side> {
  List.filled_by(outline.size, at => Side {
    from: outline[at],
    to: outline[(at + 1) % outline.size],
  })
}

fn Side.reversed(self) -> Side { Side { from: @to, to: @from } }

// The sides that don't lie against the whole side of another tile.
pub fn bare_sides(tiles: [Tile]) -> List<Side> {
  sides = tiles.flat_map(tile => sides_of(tile.corners()))
  sides.filter(side => not sides.has(side.reversed()))
}

// The corners round the outside of the tiles. A gap would have bare sides of its own, so this is
// none unless all the bare sides make one loop, which has no corner twice.
pub fn rim_of(tiles: [Tile]) -> List<Point>? {
  claim if result is some(rim) { is_rim(rim, tiles) }

  bare = bare_sides(tiles)
  var rim = List<Point>(), side = try bare.first()
  while rim.size < bare.size {
    rim.push(side.from)
    end = side.to
    side = try bare.first_where(next => next.from == end)
  }

  if is_rim(rim, tiles) { rim } else { none }
}

pub fn is_rim(rim: [Point], tiles: [Tile]) -> Bool {
  (loop_sides, bare) = (sides_of(rim), bare_sides(tiles))
  rim.all(corner => rim.count(other => other == corner) == 1)
    and bare.all(side => loop_sides.has(side))
    and loop_sides.all(side => bare.has(side))
}

// One loop can still shut in a gap, where a corner rests on the middle of a side, or is a hair from
// it after rounding. In a true tiling, a corner is over half an edge from any side but its own.
pub fn keeps_clear_of_itself(rim: [Point]) -> Bool {
  sides_of(rim).all(side => {
    rim.all(corner => corner == side.from or corner == side.to or not side.passes_near(corner))
  })
}

// Whether the point is in a box that reaches a quarter of an edge beyond this side, all round.
fn Side.passes_near(self, point: Point) -> Bool {
  (way, offset) = (@to.minus(@from), point.minus(@from))
  along = way.x * offset.x + way.y * offset.y
  aside = way.x * offset.y - way.y * offset.x
  reach = edge_length * edge_length / 4
  -reach < along < way.length_squared() + reach and -reach < aside < reach
}

// Whether a point is inside a tile, and not just on its outline.
spec fn covers(tile: Tile, point: Point) -> Bool {
  (first, second) = (tile.family, tile.second_family())
  (x, y) = (point.x - tile.corner.x, point.y - tile.corner.y)
  area = first.x * second.y - first.y * second.x
  0 < first.x * y - first.y * x < area and 0 < second.y * x - second.x * y < area
}

pub proof fn tiles_apart_share_no_point(a: Tile, b: Tile, point: Point) {
  require are_apart(a, b)
  claim not (covers(a, point) and covers(b, point))
}
