// The address names the puzzle. This file sets that puzzle, and puts it on the table.
import router
import site
import storage
import worker
import widgets/toasts
import ./play/puzzle_id { PuzzleId, todays_number }
import ./play/shelf { Shelf, shelf_key }
import ./setting/puzzle { Puzzle }
import ./setting/setter
import ./views/masthead { Masthead, Star }
import ./views/table { Table }

const config = site.Config { base: "./" }

live store = storage.slot(shelf_key, Shelf {})
live wanted = PuzzleId.parse(router.query("level") else "", router.query("patch") else "")
var shown: (PuzzleId, Puzzle)? = none

task set_wanted_puzzle {
  restart on @wanted

  @shown = none
  id = @wanted else {
    go_to_default()
    return
  }

  // If the worker can't be loaded, the page is held up for a moment instead.
  made = await worker.run(() => setter.set_puzzle(id.level, id.number))
  @shown = (id, made else setter.set_puzzle(id.level, id.number))
}

// With no puzzle in the address, carry on with the last one, or else start today's.
fn go_to_default() {
  if router.query("level") is not none or router.query("patch") is not none {
    toasts.show("That link doesn't name a puzzle, so here is another.", kind: :warning)
  }

  today = PuzzleId { level: :gentle, number: todays_number() }
  router.replace((@store.value.unfinished().first()?.id else today).address())
}

view Page() {
  if @shown is some((id, puzzle)) {
    <Table key={id} id={id} puzzle={puzzle}/>
  } else if @wanted is some(id) {
    <div class="page">
      <Masthead id={id}/>
      <main class="waiting" role="status"><Star/>"Laying the tiles…"</main>
    </div>
  }
  <toasts.ToastList/>
}
