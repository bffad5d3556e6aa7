// The board in a frame that pans and zooms, for the large patches and for small screens.
import page { Rect }
import extra/zoomable { Zoom, Zoomable }
import extra/zoomable/zoom { Extent, drawn_at }
import ../play/session { session }
import ./board { Board }
import ./keys { keyboard }

pub view Stage(game: session, keys: keyboard) {
  var zoom = Zoom.new()

  // An arrow key can select a tile that has been zoomed out of sight. Its middle is enough, or a
  // touch near the frame's edge would move the board.
  task follow_selection {
    restart on game.selection.tile

    if game.selection.tile is some(number) { bring_into_sight(number, is_whole: false) }
  }

  task follow_nudge {
    restart on game.nudging.asks

    if game.nudging.nudge() is some(nudge) {
      bring_into_sight(nudge.tile(game.puzzle.clues), is_whole: true)
    }
  }

  fn bring_into_sight(number: Int, is_whole: Bool) {
    if @zoom.scale == 1.0 { return }
    (some(frame), some(board), some(tile)) =
      (page.rect(".stage"), page.rect("#board"), page.rect("#tile-{number}")) else return
    x = (tile.x + tile.width / 2.0 - board.x) / board.width
    y = (tile.y + tile.height / 2.0 - board.y) / board.height

    // The board may still be gliding, so this is where the part that has to show will stop.
    growth = if is_whole { @zoom.scale * frame.width / board.width } else { 0.0 }
    (width, height) = (tile.width * growth, tile.height * growth)
    left = drawn_at(x, @zoom.x, @zoom.scale, Extent(frame.width, frame.width)) - width / 2.0
    top = drawn_at(y, @zoom.y, @zoom.scale, Extent(frame.height, frame.height)) - height / 2.0
    part = Rect { x: frame.x + left, y: frame.y + top, width, height }

    is_inside = 0.0 < left < frame.width - width and 0.0 < top < frame.height - height
    is_covered = is_whole and page.rect(".zoomable-buttons") is some(it) and it.overlaps(part)
    if is_covered or not is_inside { @zoom = Zoom.new(scale: @zoom.scale, x: x, y: y) }
  }

  <div class="stage">
    <Zoomable label="The board" zoom={edit @zoom} most={4.0} fills={true}>
      <Board game={game} autofocus on.keydown={keys.press(event)}/>
    </Zoomable>
  </div>
}
