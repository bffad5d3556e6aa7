// The address names the puzzle. This file sets that puzzle, and puts it on the table.
import router
import site
import worker
import widgets/toasts
import ./play/puzzle_id { PuzzleId, todays_number }
import ./setting/puzzle { Puzzle }
import ./setting/setter
import ./views/table { Table }

const config = site.Config { base: "./" }

live wanted = PuzzleId.parse(router.query("level") else "", router.query("patch") else "")
var shown: (PuzzleId, Puzzle)? = none

task set_wanted_puzzle {
  restart on @wanted

  id = @wanted else {
    router.replace("?level=gentle&patch={todays_number()}")
    return
  }

  @shown = none
  puzzle = await worker.run(() => setter.set_puzzle(id.level, id.number)) else return
  @shown = (id, puzzle)
}

view Page() {
  if @shown is some((id, puzzle)) {
    <Table key={id} id={id} puzzle={puzzle}><Masthead/></Table>
  } else {
    <div class="page">
      <Masthead/>
      <main class="waiting" role="status">"Laying the tiles…"</main>
    </div>
  }
  <toasts.ToastList/>
}

view Masthead() {
  <header class="masthead"><h1>"Ribbons That Never Repeat"</h1></header>
}
