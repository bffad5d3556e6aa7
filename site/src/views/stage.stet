// The board in a frame that pans and zooms, for the large patches and for small screens.
import page
import extra/zoomable { Zoom, Zoomable }
import ../play/session { session }
import ./board { Board }
import ./keys { keyboard }

pub view Stage(game: session, keys: keyboard) {
  var zoom = Zoom.new()

  // An arrow key can select a tile that has been zoomed out of sight, and a nudge can be about one.
  task follow_selection {
    restart on game.selected

    if game.selected is some(number) { bring_into_sight(number) }
  }

  task follow_nudge {
    restart on game.nudge

    if game.nudge is some(nudge) { bring_into_sight(nudge.tile(game.puzzle.clues)) }
  }

  fn bring_into_sight(number: Int) {
    if @zoom.scale == 1.0 { return }
    (some(frame), some(board), some(tile)) =
      (page.rect(".stage"), page.rect("#board"), page.rect("#tile-{number}")) else return
    (x, y) = (tile.x + tile.width / 2.0, tile.y + tile.height / 2.0)
    if frame.x < x < frame.x + frame.width and frame.y < y < frame.y + frame.height { return }
    @zoom =
      Zoom.new(scale: @zoom.scale, x: (x - board.x) / board.width, y: (y - board.y) / board.height)
  }

  <div class="stage">
    <Zoomable label="The board" zoom={edit @zoom} most={4.0} fills={true}>
      <Board game={game} autofocus on.keydown={keys.press(event)}/>
    </Zoomable>
  </div>
}
