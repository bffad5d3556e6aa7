// The state of one puzzle while it's on the screen.
import ../setting/puzzle { Puzzle }
import ../sums/digits { Entry }

pub helper session(shown: Puzzle) {
  pub live puzzle: Puzzle = shown
  pub var selected: Int? = none

  pub live entries: List<Entry> = @puzzle.clues.givens

  pub live lit_ribbons = if @selected is some(tile) {
    @puzzle.patch.ribbons_through(tile)
  } else {
    []
  }

  pub live lit_stretches = if @selected is some(tile) {
    @puzzle.clues.stretches_at(tile)
  } else {
    []
  }

  pub fn select(tile: Int?) { @selected = tile }
}
