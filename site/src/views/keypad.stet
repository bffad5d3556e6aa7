// The buttons for writing on the selected tile.
import icons { Icon }
import ../play/session { session }
import ../sums/digits { all_digits }

pub view Keypad(game: session) {
  live notes = game.selection.tile.map(tile => game.work.sheet.at(tile).notes)
  live takes_digits = if game.is_penciling { game.can_pencil } else { game.can_write }

  <div class="keypad" class.penciling={game.is_penciling} role="group" aria-label="Digits">
    for digit in all_digits.list() key digit {
      <button
        disabled={not @takes_digits}
        aria-pressed={if game.is_penciling { @takes_digits and (@notes?.has(digit) else false) }}
        on.click={game.enter(digit)}
      >
        "{digit}"
      </button>
    }
    <button aria-label="Erase" disabled={not game.can_write} on.click={game.make(:erase)}>
      <Icon name={icons.eraser}/>
    </button>
  </div>
  <div class="tools">
    <button aria-pressed={game.is_penciling} on.click={game.toggle_pencil()}>
      <Icon name={icons.pencil}/>"Pencil"
    </button>
    <button disabled={game.work.is_solved} on.click={game.fill_notes()}>
      <Icon name={icons.grip}/>"Fill notes"
    </button>
    <button disabled={not game.work.can_undo} on.click={game.undo_move()}>
      <Icon name={icons.undo_2}/>"Undo"
    </button>
    <button disabled={not game.work.can_redo} on.click={game.redo_move()}>
      <Icon name={icons.redo_2}/>"Redo"
    </button>
    <button disabled={game.work.is_solved} on.click={game.ask_for_nudge()}>
      <Icon name={icons.lightbulb}/>"Nudge"
    </button>
  </div>
}
