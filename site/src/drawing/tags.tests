import ../setting/level { Level }
import ../setting/setter { set_puzzle }

pub fn expect_clear_tags(puzzle: Puzzle) {
  tags = place_tags(puzzle)
  expect tags.size == puzzle.clues.stretches.size
  for at, tag in tags {
    expect tags[..at].all(other => distance(tag.center, other.center) >= 2 * tag_radius)
    for number, tile in puzzle.patch.tiles {
      if puzzle.is_blocked(number) { continue }
      expect distance(tag.center, tile.center()) >= tag_radius + bead_radius
    }
  }
}

test "no tag covers another tag or a digit" {
  set_time_limit(120s)
  for seed in 0..150 { expect_clear_tags(set_puzzle(:gentle, seed)) }
  for seed in 0..15 { expect_clear_tags(set_puzzle(:steady, seed)) }
  for level in [Level.tricky, :knotty] { expect_clear_tags(set_puzzle(level, 1)) }
}

// Of the first 2,000 patches of each level, these are where a tag comes closest to another, or to a
// digit.
test "the tags are clear on the most crowded patches" {
  (level, number) = each(
    (Level.knotty, 1208),
    (Level.knotty, 1322),
    (Level.knotty, 1042),
    (Level.tricky, 1008),
    (Level.tricky, 1027),
    (Level.steady, 163),
  )
  expect_clear_tags(set_puzzle(level, number))
}

test "a tag is outside one end of its own stretch" {
  puzzle = set_puzzle(:steady, 3)
  for at, tag in place_tags(puzzle) {
    stretch = puzzle.clues.stretches[at]
    sideways = stretch.pick(puzzle.patch.tiles).map(tile => stretch.family.across(tile.center()))
    own = stretch.family.across(tag.center)
    expect sideways.all(other => (own < other) == tag.is_at_start)
    end = stretch.tiles[if tag.is_at_start { 0 } else { stretch.tiles.size - 1 }]

    // It's beside the middle of the edge where the stretch ends.
    (way_in, way_out) = gates(puzzle.patch.tiles[end], stretch.family)
    corner = if tag.is_at_start { way_in } else { way_out }
    gate = corner.halfway_to(corner.plus(stretch.family.edge()))
    expect 495 <= distance(gate, puzzle.patch.tiles[end].center()) <= 505
    expect distance(gate, tag.center) < 300
  }
}
