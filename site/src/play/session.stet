// One puzzle while it's on the screen. It joins the player's work, the selection and the nudge, and
// turns each control into a change to them.
import ../setting/puzzle { Puzzle }
import ../sums/digits { Digit, Digits, blank }
import ./hints { Standing, standing_of }
import ./nudging { Nudging }
import ./puzzle_id { PuzzleId }
import ./selection
import ./sheet { Move }
import ./work

pub data OpenPuzzle { id: PuzzleId, puzzle: Puzzle }

pub helper session(opened: OpenPuzzle) {
  pub live puzzle: Puzzle = opened.puzzle
  pub live work = work.work(opened.id, @puzzle, on.change: dismiss_outdated_nudge())
  pub live selection = selection.selection(@puzzle)
  pub var nudging = Nudging()
  pub var is_penciling = false

  pub live notes: List<Digits> = @work.sheet.notes(@puzzle)

  pub live standings: List<Standing> =
    @puzzle.clues.stretches.map(it => standing_of(it, @work.entries))

  pub live cited_stretches: List<Int> = @nudging.cited_stretches()
  pub live can_write = @selection.tile is some(tile) and @work.can_mark(tile)

  pub live can_pencil =
    @can_write and @selection.tile is some(tile) and @work.entries[tile] == blank

  pub fn toggle_pencil() { @is_penciling = not @is_penciling }

  pub fn enter(digit: Digit) {
    make(if @is_penciling { :pencil(digit) } else { :write(digit) })
  }

  pub fn make(move: Move) {
    tile = @selection.tile else return
    if @work.play(:mark(move, tile)) and @work.is_solved { @selection.set(none) }
  }

  pub fn strike(stretch: Int, combination: Digits) { @work.play(:strike(stretch, combination)) }

  pub fn fill_notes() { @work.play(:fill_notes) }

  pub fn undo_move() { @work.play(:undo) }

  pub fn redo_move() { @work.play(:redo) }

  // The nudge goes too, since its reasoning may rest on notes and strikes.
  pub fn start_over() {
    dismiss_nudge()
    @work.play(:start_over)
  }

  pub fn ask_for_nudge() {
    if @nudging.ask(@work.sheet, @puzzle) is some(tile) { @selection.set(tile) }
  }

  pub fn accept_nudge() {
    // Another tab's move may have outdated the offer.
    @work.catch_up()
    nudge = @nudging.nudge() else return
    @selection.set(nudge.tile(@puzzle.clues))
    dismiss_nudge()
    match nudge {
      :slip(:digit(_) | :notes(_)) => make(:erase)
      :slip(:strike(at)) => @work.play(:restore(at))
      :single_note(_, digit) => make(:write(digit))
      :lead(lead) => make(:write(lead.digit))
    }
  }

  pub fn dismiss_nudge() { @nudging.dismiss() }

  fn dismiss_outdated_nudge() {
    if @nudging.is_outdated(@work.sheet, @puzzle) { dismiss_nudge() }
  }
}
