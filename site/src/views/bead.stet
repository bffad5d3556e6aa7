// The disc in the middle of an open tile, with its digit or its pencil marks, and a nudge's letter.
import ../drawing/tags { bead_radius }
import ../play/hints { is_repeated }
import ../play/session { session }
import ../sums/digits { Digit, blank }

pub view Bead(game: session, number: Int) {
  live entry = game.work.entries[number]
  live center = game.puzzle.patch.tiles[number].center()
  live notes = game.work.sheet.at(number).notes.list()
  live letter = game.nudging.letter_of(number)

  <g
    id="bead-{number}"
    class="bead"
    class.given={not game.puzzle.is_writable(number)}
    class.repeated={is_repeated(number, game.puzzle.clues, game.work.entries)}
    class.nudged={@letter == "A"}
    transform="translate({@center.x} {@center.y})"
  >
    <circle r={bead_radius}/>
    if @entry != blank {
      <text class="digit">"{@entry}"</text>
    } else {
      <Notes digits={@notes}/>
    }
    if @letter is some(letter) {
      <g class="letter" class.aside={@entry != blank or not @notes.is_empty()}>
        <circle r={bead_radius}/>
        <text>{letter}</text>
      </g>
    }
  </g>
}

// A few notes are written large, and more of them in smaller rows.
view Notes(digits: [Digit]) {
  live columns = if digits.size == 4 { 2 } else { 3 }
  live rows = digits.chunks(@columns).list().map(row => row.map(digit => "{digit}").join(""))
  live size = if digits.size <= 2 { 220 } else if digits.size <= 6 { 180 } else { 145 }

  for at, row in @rows key at {
    y = (2 * at + 1 - @rows.size) * @size * 9 / 20
    <text class="notes" font-size={@size} y={y}>{row}</text>
  }
}
