// Where an arrow key leads, on a board that has no rows or columns.
import ../setting/puzzle { Puzzle }

pub table Heading | x: Int | y: Int {
  up              | 0      | -1
  down            | 0      | 1
  left            | -1     | 0
  right           | 1      | 0
}

// The nearest open tile in that quarter of the compass. Favoring tiles that are straight ahead
// would leave some that no arrow leads to.
pub fn step(from: Int, heading: Heading, puzzle: Puzzle) -> Int? {
  here = puzzle.patch.tiles[from].center()
  var reachable = List<(Int, Int)>()
  for tile in puzzle.open_tiles() {
    offset = puzzle.patch.tiles[tile].center().minus(here)
    ahead = offset.x * heading.x + offset.y * heading.y
    aside = offset.x * heading.y - offset.y * heading.x
    if tile != from and ahead >= aside.abs() { reachable.push((offset.length_squared(), tile)) }
  }

  reachable.min()?.1
}

// Where the first arrow key goes, when no tile is selected yet.
pub fn middle_tile(puzzle: Puzzle) -> Int? {
  puzzle.open_tiles().min_by(tile => puzzle.patch.tiles[tile].center().length_squared())
}
