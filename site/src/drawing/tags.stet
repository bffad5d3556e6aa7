// Where each total is written. It's on a round tag at one end of its stretch, just past the last
// edge, so it lies on a blocked tile or outside the rim. Several stretches can end at one thin tile
// or in one notch of the rim, so a tag may slide along its edge, or move to the other end.
import ../setting/puzzle { Puzzle }
import ../sums/clues { Stretch }
import ../tiling/ribbon { gates }
import ../tiling/tile { Point, Tile, edge_length }

// A bead is the disc in the middle of a tile, which its digit is written on.
pub const bead_radius = 240
pub const tag_radius = 180

const tag_standoff = 140
const slides = [0, 120, -120, 240, -240]
const breathing_room = 40
const settling_passes = 4

pub data Tag { center: Point, is_at_start: Bool }

// One tag for each of the puzzle's stretches, in the same order.
pub fn place_tags(puzzle: Puzzle) -> List<Tag> {
  choices = puzzle.clues.stretches.map(stretch => possible_tags(stretch, puzzle))
  var tags = choices.map(possible => possible[0].0)
  for _ in 0..settling_passes {
    for at, possible in choices {
      best = possible.min_by(((tag, cost)) => cost + crowding(tag, at, tags)) else continue
      tags[at] = best.0
    }
  }

  tags
}

// Each place that a stretch's tag could go, with what that costs even if no other tag is near.
fn possible_tags(stretch: Stretch, puzzle: Puzzle) -> List<(Tag, Int)> {
  var possible = List<(Tag, Int)>()
  for is_at_start in [true, false] {
    end = stretch.tiles[if is_at_start { 0 } else { stretch.tiles.size - 1 }]
    for slide in slides {
      tag = tag_beside(puzzle.patch.tiles[end], stretch, is_at_start, slide)
      possible.push((tag, slide.abs() + trespass(tag, end, puzzle)))
    }
  }

  possible
}

fn tag_beside(tile: Tile, stretch: Stretch, is_at_start: Bool, slide: Int) -> Tag {
  edge = stretch.family.edge()
  (way_in, way_out) = gates(tile, stretch.family)
  start = if is_at_start { way_in } else { way_out }

  // The middle of the edge by which the stretch leaves its tiles to reach the tag.
  gate = start.halfway_to(start.plus(edge))
  out = if is_at_start { -tag_standoff } else { tag_standoff }
  step = Point { x: edge.x * slide - edge.y * out, y: edge.y * slide + edge.x * out }
  center = gate.plus(Point { x: step.x / edge_length, y: step.y / edge_length })
  Tag { center, is_at_start }
}

// A tag mustn't hide a digit, and shouldn't lean on a tile that it could be thought to belong to.
fn trespass(tag: Tag, own_tile: Int, puzzle: Puzzle) -> Int {
  var cost = 0
  for at, tile in puzzle.patch.tiles {
    if puzzle.is_blocked(at) or distance(tag.center, tile.center()) > 2 * edge_length { continue }
    cost += 100 * overlap(tag.center, tile.center(), tag_radius + bead_radius)
    if at == own_tile { continue }
    corners = tile.corners()
    for side in 0..4 {
      middle = corners[side].halfway_to(corners[(side + 1) % 4])
      cost += 4 * overlap(tag.center, middle, tag_radius + 3 * breathing_room)
    }
  }

  cost
}

fn crowding(tag: Tag, own: Int, tags: [Tag]) -> Int {
  var cost = 0
  for at, other in tags {
    if at != own {
      cost += 100 * overlap(tag.center, other.center, 2 * tag_radius + breathing_room)
    }
  }

  cost
}

fn overlap(a: Point, b: Point, wanted: Int) -> Int { max(wanted - distance(a, b), 0) }

fn distance(a: Point, b: Point) -> Int { a.minus(b).length_squared().isqrt() }
