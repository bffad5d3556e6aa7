// The dialog for starting a puzzle, or going back to one.
import router
import widgets/dialog
import ../play/puzzle_id { PuzzleId, todays_number }
import ../play/saving
import ../play/stopwatch { clock_text }
import ../setting/level { Level }

table description(level: Level) -> Str {
  :gentle => "About 40 tiles. Each digit follows from two crossing stretches."
  :steady => "About 65 tiles. Pencil marks begin to help."
  :tricky => "About 95 tiles, with longer stretches and longer reasoning."
  :knotty => "About 125 tiles, with stretches of up to nine. Settle in."
}

pub view Chooser(current: Level, on.close) {
  live unfinished = saving.shelf.unfinished()
  var level = current

  fn open(id: PuzzleId) {
    on.close()
    router.push(id.address())
  }

  <dialog.Dialog class="chooser" aria-label="New puzzle" on.close={on.close()}>
    <h2>"New puzzle"</h2>
    <div class="levels" role="group" aria-label="Level">
      for choice in Level.all {
        <button
          class="plain"
          aria-label={choice.title}
          aria-pressed={choice == @level}
          autofocus={choice == current}
          on.click={@level = choice}
        >
          <b>{choice.title}</b>
          <small>{description(choice)}</small>
        </button>
      }
    </div>
    <footer>
      <button class="ghost" on.click={on.close()}>"Cancel"</button>
      <button on.click={open(PuzzleId { level: @level, number: todays_number() })}>
        "Today's patch"
      </button>
      <button class="primary" on.click={open(PuzzleId.fresh(@level))}>"Fresh patch"</button>
    </footer>
    if not @unfinished.is_empty() {
      <h3>"Or carry on with"</h3>
      <ul class="unfinished">
        for game in @unfinished key game.id {
          <li>
            <button class="link" on.click={open(game.id)}>{game.id.title()}</button>
            <small>"{game.percent_full}% full"</small>
            <span class="time">{clock_text(saving.spent_on(game.key()) else 0s)}</span>
          </li>
        }
      </ul>
    }
  </dialog.Dialog>
}
