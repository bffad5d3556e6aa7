// The state of one puzzle while it's on the screen.
import tab
import extra/undo
import ../setting/puzzle { Puzzle }
import ../sums/digits { Digit, Digits, Entry, blank }
import ../tiling/ribbon { Ribbon }
import ./compass { Heading, middle_tile, step }
import ./hints { Standing, standing_of }
import ./nudging { Nudging }
import ./puzzle_id { PuzzleId, PuzzleKey }
import ./saving
import ./sheet { Move, Sheet, percent_full }
import ./shelf { SavedGame }
import ./stopwatch { Stopwatch }
import ./times { Reading }

pub helper session(id: PuzzleId, shown: Puzzle) {
  live key = PuzzleKey { id, totals: shown.clues.stretches.map(stretch => stretch.total) }
  live saved: Sheet? = saving.shelf.find(@key)?.sheet
  live saved_time: Duration? = saving.spent_on(@key)

  pub live puzzle: Puzzle = shown
  pub var sheet: Sheet = @saved else Sheet {}
  var history = undo.History<Sheet>.new()
  pub var selected: Int? = none
  pub var is_penciling = false
  var watch = Stopwatch()
  pub live spent: Duration? = @watch.reading()

  pub var nudging = Nudging()

  pub live entries: List<Entry> = @sheet.entries(@puzzle)
  pub live notes: List<Digits> = @sheet.notes(@puzzle)
  pub live standings: List<Standing> = @puzzle.clues.stretches.map(it => standing_of(it, @entries))

  pub live lit_ribbons: List<Ribbon> =
    @selected.map(it => @puzzle.patch.ribbons_through(it)) else []

  pub live lit_stretches: List<Int> = @selected.map(it => @puzzle.clues.stretches_at(it)) else []
  pub live is_solved: Bool = @puzzle.clues.are_solved_by(@entries)

  pub live cited_stretches: List<Int> = @nudging.cited_stretches()

  pub live can_write = @selected is some(tile) and @puzzle.is_writable(tile) and not @is_solved
  pub live can_pencil = @can_write and @selected is some(tile) and @entries[tile] == blank
  pub live can_undo = @history.can_undo()
  pub live can_redo = @history.can_redo()

  pub fn select(tile: Int?) { @selected = tile }

  pub fn go(heading: Heading) {
    @selected = match @selected {
      some(tile) => step(tile, heading, @puzzle) else tile
      none => middle_tile(@puzzle)
    }
  }

  pub fn toggle_pencil() { @is_penciling = not @is_penciling }

  pub fn enter(digit: Digit) {
    make(if @is_penciling { :pencil(digit) } else { :write(digit) })
  }

  pub fn make(move: Move) {
    catch_up()
    tile = @selected else return
    if not @can_write { return }
    @history.change(edit @sheet, it => it.make(move, tile, shown))
    save()
    if @is_solved { @selected = none }
  }

  pub fn strike(stretch: Int, combination: Digits) {
    catch_up()
    if @is_solved { return }
    @history.change(edit @sheet, it => it.strikes.toggle(stretch, combination))
    save()
  }

  pub fn fill_notes() {
    catch_up()
    if @is_solved { return }
    @history.change(edit @sheet, it => it.fill_notes(shown))
    save()
  }

  // The nudge goes too, since its reasoning may rest on notes and strikes.
  pub fn start_over() {
    catch_up()
    dismiss_nudge()
    @history.change(edit @sheet, it => it = Sheet {})
    save()
  }

  pub fn undo_move() {
    catch_up()
    if @history.undo(edit @sheet) { save() }
  }

  pub fn redo_move() {
    catch_up()
    if @history.redo(edit @sheet) { save() }
  }

  pub fn ask_for_nudge() {
    if @nudging.ask(@sheet, shown) is some(tile) { @selected = tile }
  }

  pub fn dismiss_nudge() { @nudging.dismiss() }

  pub fn accept_nudge() {
    catch_up()
    made = copy @nudging.nudge() else return
    @selected = made.tile(shown.clues)
    dismiss_nudge()
    match made {
      :slip(:digit(_) | :notes(_)) => make(:erase)
      :slip(:strike(at)) => {
        @history.change(edit @sheet, it => it.strikes.lift(at))
        save()
      }
      :single_note(_, digit) => make(:write(digit))
      :lead(lead) => make(:write(lead.digit))
    }
  }

  // This follows every change to the sheet.
  fn dismiss_outdated_nudge() {
    if @nudging.is_outdated(@sheet, shown) { dismiss_nudge() }
  }

  // Every move ends with this. It may have stopped the clock or started it.
  fn save() {
    dismiss_outdated_nudge()
    update_watch()
    saving.save_game(SavedGame {
      id,
      totals: @key.totals,
      sheet: @sheet,
      percent_full: percent_full(@entries, shown),
      is_solved: @is_solved,
      spent: @spent,
    })
  }

  task keep_time {
    restart on tab.visible, @is_solved

    loop {
      catch_up()

      // A page that has counted nothing writes nothing, as what a crash took may not be back yet.
      if @spent is some(spent) and spent > (@saved_time else 0s) {
        saving.save_time(Reading(@key, spent, @sheet))
      }

      if not tab.visible or @is_solved { return }
      await sleep(@watch.until_next_second())
    }
  }

  task follow_other_tabs {
    restart on @saved, @saved_time

    catch_up()
  }

  // A save replaces the whole sheet, so every change begins with this. The history goes too, or
  // Undo would wipe out what the other tab wrote. A game that's off the shelf stays on the board.
  fn catch_up() {
    saving.read_again()
    if @saved is some(theirs) and theirs != @sheet {
      @sheet = theirs
      @history.clear()
      dismiss_outdated_nudge()
    }

    update_watch()
  }

  fn update_watch() {
    @watch.update(
      Clock.monotonic(),
      is_in_sight: tab.visible,
      is_solved: @is_solved,
      saved: @saved_time,
    )
  }
}
