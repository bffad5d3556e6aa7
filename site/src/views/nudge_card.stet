// A nudge that reasons comes in two halves. It first says where to look, and only gives the digit
// if asked.
import icons { Icon }
import ../play/nudge { Lead, Nudge, phrase }
import ../play/session { session }
import ./hint_cards { StretchName }

pub view NudgeCard(game: session, nudge: Nudge) {
  <section class="nudge" role="status">
    <button class="ghost icon small" aria-label="Dismiss the nudge" on.click={game.dismiss_nudge()}>
      <Icon name={icons.x}/>
    </button>
    match nudge {
      :slip(:digit(tile)) => {
        <p>"The {game.work.entries[tile]} on tile " <b>"A"</b> " isn't part of the solution."</p>
        <button class="small" on.click={game.accept_nudge()}>"Erase it"</button>
      }
      :slip(:notes(_)) => {
        <p>"The notes on tile " <b>"A"</b> " leave out its digit."</p>
        <button class="small" on.click={game.accept_nudge()}>"Clear its notes"</button>
      }
      :slip(:strike(at)) => {
        <p>
          "You've struck out the right combination for "
          <StretchName stretch={game.puzzle.clues.stretches[at]}/>"."
        </p>
        <button class="small" on.click={game.accept_nudge()}>"Restore its combinations"</button>
      }
      :single_note(_, digit) => {
        <p>"Your notes leave only {digit} for tile " <b>"A"</b> "."</p>
        <button class="small" on.click={game.accept_nudge()}>"Write {digit} on A"</button>
      }
      :lead(lead) => if game.nudging.is_explaining() {
        <Reasoning game={game} lead={lead}/>
      } else {
        <Pointer game={game} lead={lead}/>
      }
    }
  </section>
}

view Pointer(game: session, lead: Lead) {
  <p>"You can work out tile " <b>"A"</b> " now, from:"</p>
  <ul>
    for at in lead.stretches() key at {
      <li><StretchName stretch={game.puzzle.clues.stretches[at]}/></li>
    }
  </ul>
  <button class="small" on.click={game.ask_for_nudge()}>"Show me how"</button>
}

view Reasoning(game: session, lead: Lead) {
  <ol>
    for place, step in lead.steps key place {
      <li>
        <StretchName stretch={game.puzzle.clues.stretches[step.stretch]}/>
        <div>
          for finding in step.findings key finding.tile {
            <div class="finding">
              <b>{lead.letter_of(finding.tile) else ""}</b>" {phrase(finding.options)}"
            </div>
          }
        </div>
      </li>
    }
  </ol>
  <button class="small" on.click={game.accept_nudge()}>"Write {lead.digit} on A"</button>
}
