// The keyboard. Digits and arrows are read here, and the rest are commands that the help lists.
import widgets/shortcuts { Command }
import ../play/compass { Heading }
import ../play/session { session }
import ../sums/digits { Digit }
import ./board { tile_id }

pub type Action = erase | pencil | fill | nudge | undo | redo | deselect

pub const commands: List<Command<Action>> = [
  Command { id: :erase, label: "Erase", keys: "backspace" },
  Command { id: :pencil, label: "Switch between pen and pencil", keys: "p" },
  Command { id: :fill, label: "Fill notes", keys: "f" },
  Command { id: :nudge, label: "Nudge", keys: "n" },
  Command { id: :undo, label: "Undo", keys: "mod+z" },
  Command { id: :redo, label: "Redo", keys: "mod+shift+z" },
  Command { id: :deselect, label: "Put out the lit ribbons", keys: "escape" },
]

pub helper keyboard(game: session) {
  var listener = shortcuts.Listener()

  // The board hears a key first, and keeps it, or an arrow would also pan the frame round it.
  pub fn press(key: KeyEvent) {
    if key.in_text_field { return }
    if not press_plain(key) { run(@listener.press(key, commands) else return) }
    key.prevent_default()
    key.stop_propagation()
  }

  // Returns false for a key that isn't a digit, an arrow or Delete.
  fn press_plain(key: KeyEvent) -> Bool {
    if key.ctrl or key.meta or key.alt { return false }
    if heading_of(key.key) is some(heading) {
      game.selection.go(heading)
      if game.selection.tile is some(number) { Window.scroll_into_view(tile_id(number)) }
    } else if digit_of(key.key) is some(digit) {
      // Some keyboards need Shift for their top row's digits, so there it doesn't make a note.
      is_note = key.shift and key.code.starts_with("Numpad")
      if not key.repeat {
        if is_note { game.make(:pencil(digit)) } else { game.enter(digit) }
      }
    } else if key.shift and digit_of(key.code.strip_prefix("Digit") else "") is some(digit) {
      if not key.repeat { game.make(:pencil(digit)) }
    } else if key.key == "Delete" {
      game.make(:erase)
    } else {
      return false
    }

    true
  }

  fn run(action: Action) {
    match action {
      :erase => game.make(:erase)
      :pencil => game.toggle_pencil()
      :fill => game.fill_notes()
      :nudge => game.ask_for_nudge()
      :undo => game.undo_move()
      :redo => game.redo_move()
      :deselect => game.selection.set(none)
    }
  }
}

fn digit_of(key: Str) -> Digit? { Digit.of(try key.to_int()) }

table heading_of(key: Str) -> Heading? {
  "ArrowUp"    => :up
  "ArrowDown"  => :down
  "ArrowLeft"  => :left
  "ArrowRight" => :right
  else         => none
}
