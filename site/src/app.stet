// The address names the puzzle. This file sets that puzzle, and puts it on the table.
import router
import site
import worker
import widgets/dialog
import widgets/toasts
import ./play/puzzle_id { PuzzleId, todays_number }
import ./play/saving
import ./play/session { OpenPuzzle }
import ./setting/in_wasm
import ./views/masthead { Dialogs, Masthead, Star }
import ./views/save_warning { SaveWarning }
import ./views/table { Table }

const config = site.Config { base: "./", wasm: ["site/src/setting/in_wasm"] }

live wanted = PuzzleId.parse(router.query("level") else "", router.query("patch") else "")
var opened: OpenPuzzle? = none
var has_failed = false

task set_wanted_puzzle {
  restart on @wanted

  @opened = none
  @has_failed = false
  id = @wanted else {
    go_to_default()
    return
  }

  made = await worker.run(() => {
    in_wasm.set_parts(id.level, id.number).assemble() else panic("the setter checked this puzzle")
  })

  if made is some(puzzle) { @opened = OpenPuzzle { id, puzzle } } else { @has_failed = true }
}

// With no puzzle in the address, carry on with the last one, or else start today's.
fn go_to_default() {
  if router.query("level") is not none or router.query("patch") is not none {
    toasts.show("That link doesn't name a puzzle, so here is another.", kind: :warning)
  }

  today = PuzzleId { level: :gentle, number: todays_number() }
  router.replace((saving.shelf.unfinished().first()?.id else today).address())
}

view Page() {
  if @opened is some(opened) {
    <Table key={opened.id} opened={opened}/>
  } else if @wanted is some(id) {
    <div class="page">
      <Masthead id={id}/>
      <main class="waiting" role="status">
        <SaveWarning/>
        if @has_failed {
          "The setter couldn't be loaded. Check your connection, and then reload the page."
        } else {
          <Star/>"Laying the tiles…"
        }
      </main>
    </div>
  }
  if @wanted is some(id) { <Dialogs level={id.level}/> }
  <dialog.ConfirmDialog/>
  <toasts.ToastList/>
}
