// The selected tile, and what it lights.
import ../setting/puzzle { Puzzle }
import ../tiling/ribbon { Ribbon }
import ./compass { Heading, middle_tile, step }

pub helper selection(puzzle: Puzzle) {
  pub var tile: Int? = none
  pub live ribbons: List<Ribbon> = @tile.map(it => puzzle.patch.ribbons_through(it)) else []
  pub live stretches: List<Int> = @tile.map(it => puzzle.clues.stretches_at(it)) else []

  pub fn set(number: Int?) { @tile = number }

  pub fn go(heading: Heading) {
    @tile = match @tile {
      some(from) => step(from, heading, puzzle) else from
      none => middle_tile(puzzle)
    }
  }
}
