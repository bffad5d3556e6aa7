// The player's work on one puzzle, which is a sheet and the time spent on it. It's kept in step
// with what's saved, and so with other tabs. Only `play` lets the player change it.
import tab
import extra/undo
import ../setting/puzzle { Puzzle }
import ../sums/digits { Digits, Entry }
import ./clock { clock }
import ./puzzle_id { PuzzleId, PuzzleKey }
import ./saving
import ./sheet { Move, Sheet, percent_full }
import ./shelf { SavedGame }

pub type Change =
  | mark(move: Move, tile: Int)
  | strike(stretch: Int, combination: Digits)
  | restore(stretch: Int)
  | fill_notes
  | start_over
  | undo
  | redo

// `on.change` follows every change to the sheet, whichever tab made it.
pub helper work(id: PuzzleId, puzzle: Puzzle, on.change) {
  live key = PuzzleKey { id, totals: puzzle.clues.stretches.map(stretch => stretch.total) }
  live saved: Sheet? = saving.shelf.find(@key)?.sheet
  live timer = clock(@key)
  var history = undo.History<Sheet>.new()

  pub var sheet: Sheet = @saved else Sheet {}
  pub live entries: List<Entry> = @sheet.entries(puzzle)
  pub live is_solved: Bool = puzzle.clues.are_solved_by(@entries)
  pub live spent: Duration? = @timer.spent
  pub live can_undo = @history.can_undo()
  pub live can_redo = @history.can_redo()

  // Returns false if the change isn't allowed. One that's allowed is saved even if it changes
  // nothing, since there may now be room for work that was held.
  pub fn play(change: Change) -> ignorable Bool {
    catch_up()
    if not allows(change) { return false }
    apply(change)
    on.change()
    save()
    true
  }

  pub fn can_mark(tile: Int) -> Bool { puzzle.is_writable(tile) and not @is_solved }

  fn allows(change: Change) -> Bool {
    match change {
      :mark(_, tile) => can_mark(tile)
      :strike(_, _) | :restore(_) | :fill_notes => not @is_solved
      :start_over => true
      :undo => @can_undo
      :redo => @can_redo
    }
  }

  fn apply(change: Change) {
    match change {
      :mark(move, tile) => @history.change(edit @sheet, it => it.make(move, tile, puzzle))
      :strike(at, set) => @history.change(edit @sheet, it => it.strikes.toggle(at, set))
      :restore(at) => @history.change(edit @sheet, it => it.strikes.lift(at))
      :fill_notes => @history.change(edit @sheet, it => it.fill_notes(puzzle))
      :start_over => @history.change(edit @sheet, it => it = Sheet {})
      :undo => @history.undo(edit @sheet)
      :redo => @history.redo(edit @sheet)
    }
  }

  // The change may have stopped the clock or started it.
  fn save() {
    @timer.update(is_solved: @is_solved)
    saving.save_game(SavedGame {
      id,
      totals: @key.totals,
      sheet: @sheet,
      percent_full: percent_full(@entries, puzzle),
      is_solved: @is_solved,
      spent: @spent,
    })
  }

  // A save replaces the whole sheet, so every change begins with this. The history goes too, or
  // Undo would wipe out what the other tab wrote. A game that's off the shelf stays on the board.
  pub fn catch_up() {
    saving.read_again()
    if @saved is some(theirs) and theirs != @sheet {
      @sheet = theirs
      @history.clear()
      on.change()
    }

    @timer.update(is_solved: @is_solved)
  }

  task keep_time {
    restart on tab.visible, @is_solved

    loop {
      catch_up()
      @timer.save_if_ahead(@sheet)
      if not tab.visible or @is_solved { return }
      await sleep(@timer.until_next_tick())
    }
  }

  task follow_other_tabs {
    restart on @saved, @timer.saved

    catch_up()
  }
}
