// The board in a frame that pans and zooms, for the large patches and for small screens.
import page { Rect }
import extra/zoomable { Zoom, Zoomable }
import extra/zoomable/zoom { Extent, drawn_at }
import ../play/session { session }
import ./board { Board }
import ./keys { keyboard }

// The board may still be gliding, so `tile` is where a tile will be in the window when that stops.
// `centered` is the zoom that would put it in the middle of the frame.
data Landing { tile: Rect, frame: Rect, centered: Zoom }

fn Landing.has_middle_in_frame(self) -> Bool {
  0.0 < @tile.x + @tile.width / 2.0 - @frame.x < @frame.width
    and 0.0 < @tile.y + @tile.height / 2.0 - @frame.y < @frame.height
}

fn Landing.is_all_in_frame(self) -> Bool {
  0.0 < @tile.x - @frame.x < @frame.width - @tile.width
    and 0.0 < @tile.y - @frame.y < @frame.height - @tile.height
}

pub view Stage(game: session, keys: keyboard) {
  var zoom = Zoom.new()

  // An arrow key can select a tile that has been zoomed out of sight. Its middle is enough, or a
  // touch near the frame's edge would move the board.
  task follow_selection {
    restart on game.selection.tile

    number = game.selection.tile else return
    landing = landing_of(number) else return
    if not landing.has_middle_in_frame() { @zoom = landing.centered }
  }

  // All of a nudge's tile has to show, clear of the zoom buttons.
  task follow_nudge {
    restart on game.nudging.asks

    nudge = game.nudging.nudge() else return
    landing = landing_of(nudge.tile(game.puzzle.clues)) else return
    is_covered = page.rect(".zoomable-buttons") is some(buttons) and buttons.overlaps(landing.tile)
    if is_covered or not landing.is_all_in_frame() { @zoom = landing.centered }
  }

  // It's none while the board isn't zoomed in, since every tile is then in sight.
  fn landing_of(number: Int) -> Landing? {
    if @zoom.scale == 1.0 { return none }
    (frame, board, tile) =
      (try page.rect(".stage"), try page.rect("#board"), try page.rect("#tile-{number}"))

    // How far across and down the board its middle is, from 0 to 1.
    x = (tile.x + tile.width / 2.0 - board.x) / board.width
    y = (tile.y + tile.height / 2.0 - board.y) / board.height

    growth = @zoom.scale * frame.width / board.width
    (width, height) = (tile.width * growth, tile.height * growth)
    left = drawn_at(x, @zoom.x, @zoom.scale, Extent(frame.width, frame.width)) - width / 2.0
    top = drawn_at(y, @zoom.y, @zoom.scale, Extent(frame.height, frame.height)) - height / 2.0
    Landing {
      tile: Rect { x: frame.x + left, y: frame.y + top, width, height },
      frame,
      centered: Zoom.new(scale: @zoom.scale, x: x, y: y),
    }
  }

  <div class="stage">
    <Zoomable label="The board" zoom={edit @zoom} most={4.0} fills={true}>
      <Board game={game} autofocus on.keydown={keys.press(event)}/>
    </Zoomable>
  </div>
}
