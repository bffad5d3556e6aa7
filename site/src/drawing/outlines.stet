// The lines and shapes that the board is drawn from.
import ../sums/clues { Stretch }
import ../tiling/patch { Patch }
import ../tiling/ribbon { gates }
import ../tiling/tile { Family, Point, Tile }
import ./tags { Tag }

// Room round the rim for the tags that lie outside it.
const margin = 400

pub data Frame { left: Int, top: Int, width: Int, height: Int }

pub fn frame_of(patch: Patch) -> Frame {
  var low = patch.rim[0], high = patch.rim[0]
  for corner in patch.rim {
    low = Point { x: min(low.x, corner.x), y: min(low.y, corner.y) }
    high = Point { x: max(high.x, corner.x), y: max(high.y, corner.y) }
  }

  size = high.minus(low)
  Frame {
    left: low.x - margin,
    top: low.y - margin,
    width: size.x + 2 * margin,
    height: size.y + 2 * margin,
  }
}

// The middles of the edges that a piece of ribbon crosses, including the first and the last.
pub fn course(tiles: [Tile], family: Family) -> List<Point> {
  starts = tiles[..1].map(tile => gates(tile, family).0) + tiles.map(tile => gates(tile, family).1)
  starts.map(start => start.halfway_to(start.plus(family.edge())))
}

// A whole ribbon's path, from rim to rim.
pub fn thread(tiles: [Tile], family: Family) -> Text {
  edges = course(tiles, family)
  "{curve(edges[0], edges, tiles)} L{spelled(edges[edges.size - 1..])}"
}

// A stretch's path, from its tag to the middle of the tile at its far end.
pub fn band(stretch: Stretch, tag: Tag, patch: Patch) -> Text {
  tiles = stretch.pick(patch.tiles)
  edges = course(tiles, stretch.family)
  if tag.is_at_start { return curve(tag.center, edges, tiles) }
  curve(tag.center, edges.reversed(), tiles.reversed())
}

// Bends at the edge before each tile, and passes through the tile's middle.
fn curve(start: Point, edges: [Point], tiles: [Tile]) -> Text {
  var path = "M{spelled([start])}"
  for at, tile in tiles { path.add(" Q{spelled([edges[at], tile.center()])}") }
  path
}

// Points as SVG writes them.
pub fn spelled(points: [Point]) -> Text { points.map(point => "{point.x},{point.y}").join(" ") }

test "a ribbon is drawn from edge to edge, through the middle of each tile" {
  origin = Point { x: 0, y: 0 }
  tiles = [Family.rose, :gold].map(family => Tile { corner: origin, family, shape: :fat })
  expect spelled(course(tiles, :gold)) == "475,-1154 475,-154 1063,654"
  expect thread(tiles, :gold) == "M475,-1154 Q475,-1154 475,-654 Q475,-154 769,250 L1063,654"
}
