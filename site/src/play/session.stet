// The state of one puzzle while it's on the screen.
import extra/undo
import ../setting/puzzle { Puzzle }
import ../sums/digits { Digit, Entry }
import ../tiling/ribbon { Ribbon }
import ./compass { Heading, middle_tile, step }
import ./hints { Standing, standing_of }
import ./sheet { Move, Sheet }

pub helper session(shown: Puzzle) {
  pub live puzzle: Puzzle = shown
  pub var sheet = Sheet {}
  var history = undo.History<Sheet>.new()
  pub var selected: Int? = none
  pub var is_penciling = false

  pub live entries: List<Entry> = @sheet.entries(@puzzle)
  pub live standings: List<Standing> = @puzzle.clues.stretches.map(it => standing_of(it, @entries))

  pub live lit_ribbons: List<Ribbon> =
    @selected.map(it => @puzzle.patch.ribbons_through(it)) else []

  pub live lit_stretches: List<Int> = @selected.map(it => @puzzle.clues.stretches_at(it)) else []
  pub live can_write = @selected is some(tile) and @puzzle.is_writable(tile)
  pub live can_undo = @history.can_undo()
  pub live can_redo = @history.can_redo()

  pub fn select(tile: Int?) { @selected = tile }

  pub fn go(heading: Heading) {
    @selected = match @selected {
      some(tile) => step(tile, heading, @puzzle) else tile
      none => middle_tile(@puzzle)
    }
  }

  pub fn toggle_pencil() { @is_penciling = not @is_penciling }

  pub fn enter(digit: Digit) {
    make(if @is_penciling { :pencil(digit) } else { :write(digit) })
  }

  pub fn make(move: Move) {
    tile = @selected else return
    @history.change(edit @sheet, it => it.make(move, tile, shown))
  }

  pub fn undo_move() { @history.undo(edit @sheet) }

  pub fn redo_move() { @history.redo(edit @sheet) }
}
