// The title, the name of the puzzle, and the buttons that lead away from it.
import browser
import icons { Icon }
import router
import widgets/toasts
import ../play/puzzle_id { PuzzleId }
import ../setting/level { Level }
import ../tiling/tile { Family, Point, Tile }
import ../drawing/outlines { spelled }
import ./chooser { Chooser }
import ./help { Help }

var is_choosing = false
var is_helping = false

// Its children go beside the puzzle's name.
pub view Masthead(id: PuzzleId, children: view() = view() {}) {
  <header class="masthead">
    <Star/>
    <hgroup>
      <h1>"Ribbons That Never Repeat"</h1>
      <p class="puzzle-name">{id.title()}</p>
      children()
    </hgroup>
    <button class="ghost" aria-label="How to play" on.click={@is_helping = true}>
      <Icon name={icons.circle_question_mark}/><span class="wide-only">"How to play"</span>
    </button>
    <button class="ghost" aria-label="Copy link" on.click={copy_link()}>
      <Icon name={icons.link}/><span class="wide-only">"Copy link"</span>
    </button>
    <button class="primary" aria-label="New puzzle" on.click={@is_choosing = true}>
      <Icon name={icons.plus}/><span class="wide-only">"New puzzle"</span>
    </button>
  </header>
}

// The masthead is drawn afresh when a puzzle arrives, so its dialogs are drawn apart from it.
pub view Dialogs(level: Level) {
  if @is_helping { <Help on.close={@is_helping = false}/> }
  if @is_choosing {
    <Chooser current={level} on.close={@is_choosing = false}/>
  }
}

action copy_link() {
  skip if running

  if await Clipboard.write("{browser.window.origin}{router.url}") {
    toasts.show("Copied. The link opens this puzzle, without your digits.", kind: :success)
  } else {
    toasts.show("This browser wouldn't copy the link. It's in the address bar.", kind: :error)
  }
}

// Five fat tiles round a point, one in each color.
pub view Star() {
  <svg class="star" viewBox="-1700 -1700 3400 3400" aria-hidden="true">
    for family in Family.all {
      tile = Tile { corner: Point { x: 0, y: 0 }, family, shape: :fat }
      <polygon
        class="family-{family.name}"
        style.--turn={Int(family)}
        points={spelled(tile.corners())}
      />
    }
  </svg>
}
