// One puzzle: the board, and the panel beside it.
import extra/zoomable { Zoomable }
import ../play/session { session }
import ../setting/puzzle { Puzzle }
import ./board { Board }

pub view Table(puzzle: Puzzle) {
  live game = session(puzzle)

  <main class="table">
    <div class="stage">
      <Zoomable label="The board" most={4.0} fills={true}><Board game={@game}/></Zoomable>
    </div>
    <aside class="panel"></aside>
  </main>
}
