// The setter is several times faster as Wasm. Only plain data can come out of that, so the puzzle
// is taken apart there, and is put together and checked again in the page's own code.
import ../sums/clues { Clues, Stretch }
import ../sums/digits { Entry }
import ../tiling/patch { Patch }
import ../tiling/tile { Tile }
import ./level { Level }
import ./puzzle { Puzzle }
import ./setter

pub data Parts { tiles: List<Tile>, givens: List<Entry>, stretches: List<Stretch> }

export fn set_parts(level: Level, seed: Int) -> Parts {
  made = setter.set_puzzle(level, seed)
  Parts { tiles: made.patch.tiles, givens: made.clues.givens, stretches: made.clues.stretches }
}

pub fn Parts.assemble(self) -> Puzzle? {
  Puzzle.of(try Patch.of(@tiles), Clues(@givens, @stretches))
}

expect set_parts(:steady, 4).assemble() == setter.set_puzzle(:steady, 4)
