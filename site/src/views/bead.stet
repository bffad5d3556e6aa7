// The disc in the middle of an open tile, with its digit or its pencil marks.
import ../drawing/tags { bead_radius }
import ../play/hints { is_repeated }
import ../play/session { session }
import ../sums/digits { Digit, blank }

pub view Bead(game: session, number: Int) {
  live entry = game.entries[number]
  live center = game.puzzle.patch.tiles[number].center()

  <g
    id="bead-{number}"
    class="bead"
    class.given={not game.puzzle.is_writable(number)}
    class.repeated={is_repeated(number, game.puzzle.clues, game.entries)}
    transform="translate({@center.x} {@center.y})"
  >
    <circle r={bead_radius}/>
    if @entry == blank {
      <Notes digits={game.sheet.at(number).notes.list()}/>
    } else {
      <text class="digit">"{@entry}"</text>
    }
  </g>
}

// A few notes are written large, and more of them in smaller rows.
view Notes(digits: [Digit]) {
  live rows = digits.chunks(if digits.size == 4 { 2 } else { 3 })
    .list()
    .map(row => row.map(digit => "{digit}").join(""))
  live size = if digits.size <= 2 { 220 } else if digits.size <= 6 { 180 } else { 145 }

  for at, row in @rows key at {
    <text class="notes" font-size={@size} y={(2 * at + 1 - @rows.size) * @size * 9 / 20}>
      {row}
    </text>
  }
}
