// What the panel says once the puzzle is solved.
import router
import ../play/puzzle_id { PuzzleId }
import ../play/stopwatch { clock_text }
import ../setting/level { Level }
import ../setting/puzzle { Puzzle }
import ./masthead { Star }

pub view Finish(level: Level, puzzle: Puzzle, spent: Duration?) {
  live patch = puzzle.patch

  <section class="finish" role="status">
    <Star/>
    <h2>"Every stretch adds up"</h2>
    if spent is some(total) { <p class="time">"Solved in {clock_text(total)}"</p> }
    <p>
      "You solved {puzzle.clues.stretches.size} stretches, on {@patch.ribbons.size} ribbons, "
      "across {@patch.tiles.size} tiles."
    </p>
    <div>
      <button class="primary" on.click={router.push(PuzzleId.fresh(level).address())}>
        "Another patch"
      </button>
      if Level.all.get(Int(level) + 1) is some(harder) {
        <button on.click={router.push(PuzzleId.fresh(harder).address())}>
          "Try {harder.title}"
        </button>
      }
    </div>
  </section>
}
