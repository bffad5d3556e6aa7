// One puzzle: the board, and the panel beside it.
import page
import widgets/dialog
import ../play/session { OpenPuzzle, session }
import ./finish { Finish }
import ./hint_cards { HintCards, HintSwitch }
import ./keypad { Keypad }
import ./keys { keyboard }
import ./masthead { Masthead }
import ./nudge_card { NudgeCard }
import ./save_warning { SaveWarning }
import ./stage { Stage }
import ./timer { Timer }

// The masthead is drawn in here so that the keys work wherever the focus is.
pub view Table(opened: OpenPuzzle) {
  live game = session(opened)
  live keys = keyboard(@game)

  // The advice is scrolled and not drawn afresh, since a combination in it may have the focus.
  task show_nudge {
    restart on @game.nudging.asks

    if @game.nudging.nudge() is none { return }
    Window.scroll("advice", 0, 0)
    await next_draw()
    scroll_page_to([".advice", ".stage", ".nudge :is(p, .stretch-name)"])
  }

  action ask_to_start_over() {
    skip if running

    is_sure = await dialog.confirm(
      "Clear the board?",
      detail: "This rubs out all your digits, notes and strikes on this puzzle.",
      accept: "Start over",
      decline: "Keep my work",
      is_destructive: true,
    )

    if is_sure { @game.start_over() }
  }

  <div class="page" on.keydown={@keys.press(event)}>
    <Masthead id={opened.id}><Timer game={@game}/></Masthead>
    <main class="table">
      <Stage game={@game} keys={@keys}/>
      <aside class="panel">
        <div id="advice" class="advice">
          <SaveWarning/>
          if @game.nudging.nudge() is some(nudge) { <NudgeCard game={@game} nudge={nudge}/> }
          if @game.work.is_solved {
            <Finish level={opened.id.level} puzzle={opened.puzzle} spent={@game.work.spent}/>
          } else {
            <HintCards game={@game}/>
          }
        </div>
        <Keypad game={@game}/>
        <footer>
          <HintSwitch/>
          <button
            class="ghost small"
            disabled={@game.work.sheet.is_blank()}
            on.click={ask_to_start_over()}
          >
            "Start over"
          </button>
        </footer>
      </aside>
    </main>
  </div>
}

// Scrolls only as far as it takes to show each of these in turn. So in a window that can't hold
// them all, the later ones win.
fn scroll_page_to(selectors: [Str]) {
  whole = page.rect("html") else return
  height = F64(Window.size().1)
  var top = -whole.y
  for part in selectors.filter_map(selector => page.rect(selector)) {
    start = part.y - whole.y
    top = min(start, max(top, start + part.height - height))
  }

  Window.scroll("html", 0, top.round().to_int() else return)
}
