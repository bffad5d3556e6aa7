import ../setting/level { Level }
import ../setting/setter { set_puzzle }

fn expect_clear_tags(puzzle: Puzzle) {
  tags = place_tags(puzzle)
  expect tags.size == puzzle.clues.stretches.size
  for at, tag in tags {
    expect tags[..at].all(other => distance(tag.center, other.center) >= 2 * tag_radius)
    for number, tile in puzzle.patch.tiles {
      if puzzle.is_blocked(number) { continue }
      expect distance(tag.center, tile.center()) >= tag_radius + bead_radius
    }
  }
}

test "no tag covers another tag or a digit" {
  set_time_limit(120s)
  for seed in 0..150 { expect_clear_tags(set_puzzle(:gentle, seed)) }
  for seed in 0..15 { expect_clear_tags(set_puzzle(:steady, seed)) }
  for level in [Level.tricky, :knotty] { expect_clear_tags(set_puzzle(level, 1)) }
}

test "a tag is outside one end of its own stretch" {
  puzzle = set_puzzle(:steady, 3)
  for at, tag in place_tags(puzzle) {
    stretch = puzzle.clues.stretches[at]
    sideways = stretch.pick(puzzle.patch.tiles).map(tile => stretch.family.across(tile.center()))
    own = stretch.family.across(tag.center)
    expect sideways.all(other => (own < other) == tag.is_at_start)
    end = stretch.tiles[if tag.is_at_start { 0 } else { stretch.tiles.size - 1 }]
    expect 495 <= distance(tag.gate, puzzle.patch.tiles[end].center()) <= 505
    expect distance(tag.gate, tag.center) < 300
  }
}
