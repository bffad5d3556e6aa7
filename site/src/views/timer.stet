// The clock. It's a view of its own, so that a tick draws nothing else again.
import ../play/session { session }
import ../play/stopwatch { clock_text }

pub view Timer(game: session) {
  if game.work.spent is some(spent) {
    <p role="timer" aria-label="Time spent">{clock_text(spent)}</p>
  }
}
