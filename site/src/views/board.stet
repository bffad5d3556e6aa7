// The patch, drawn in layers: tiles, then the bands of the stretches, then digits and totals.
import ../drawing/outlines { band, frame_of, spelled, thread }
import ../drawing/tags { Tag, place_tags, tag_radius }
import ../play/session { session }
import ../sums/clues { Stretch }
import ../sums/digits { blank }
import ../tiling/tile { Tile }
import ./bead { Bead }

pub view Board(game: session, ...svg) {
  live patch = game.puzzle.patch
  live stretches = game.puzzle.clues.stretches
  live tags = place_tags(game.puzzle)
  live frame = frame_of(@patch)

  <svg
    id="board"
    class="board"
    class.has-selection={game.selection.tile is not none}
    class.solved={game.work.is_solved}
    viewBox="{@frame.left} {@frame.top} {@frame.width} {@frame.height}"
    role="listbox"
    aria-activedescendant={if game.selection.tile is some(number) { tile_id(number) }}
    aria-label="The patch"
    tabindex="0"
    ...
  >
    <rect
      role="presentation"
      x={@frame.left}
      y={@frame.top}
      width={@frame.width}
      height={@frame.height}
      fill="transparent"
      on.click={game.selection.set(none)}
    />
    <polygon class="rim" points={spelled(@patch.rim)}/>
    for number, tile in @patch.tiles key number {
      <TileFace game={game} number={number} tile={tile}/>
    }
    <g class="overlay" aria-hidden="true">
      for ribbon in game.selection.ribbons key ribbon.family.name {
        tiles = ribbon.tiles.map(number => @patch.tiles[number])
        <path class="thread family-{ribbon.family.name}" d={thread(tiles, ribbon.family)}/>
      }
      for at, stretch in @stretches key at {
        <path
          id="band-{at}"
          class="band family-{stretch.family.name}"
          class.lit={game.selection.stretches.has(at)}
          class.cited={game.cited_stretches.has(at)}
          d={band(stretch, @tags[at], @patch)}
        />
      }
      if game.selection.tile is some(number) {
        <polygon class="cursor" points={spelled(@patch.tiles[number].corners())}/>
      }
      for number in game.puzzle.open_tiles() key number { <Bead game={game} number={number}/> }
      for at, stretch in @stretches key at {
        <Total game={game} at={at} stretch={stretch} tag={@tags[at]}/>
      }
    </g>
  </svg>
}

pub fn tile_id(number: Int) -> HtmlName { "tile-{number}" }

view TileFace(game: session, number: Int, tile: Tile) {
  live light = game.selection.ribbons.first_where(ribbon => ribbon.tiles.has(number))
  live is_in_lit_stretch =
    game.selection.stretches.any(at => game.puzzle.clues.stretches[at].tiles.has(number))

  <polygon
    id={tile_id(number)}
    class="tile {tile.shape.name} family-{(@light?.family else tile.family).name}"
    class.blocked={game.puzzle.is_blocked(number)}
    class.lit={@light is not none}
    class.in-stretch={@is_in_lit_stretch}
    class.selected={game.selection.tile == number}
    style.--distance={tile.center().length_squared().isqrt()}
    points={spelled(tile.corners())}
    role="option"
    aria-selected={game.selection.tile == number}
    aria-label={spoken(number, game)}
    on.click={game.selection.set(number)}
  />
}

// What a screen reader says for a tile.
fn spoken(number: Int, game: session) -> Text {
  entry = game.work.entries[number]
  notes = game.work.sheet.at(number).notes.list().map(digit => " {digit}").join("")
  contents = if game.puzzle.is_blocked(number) {
    "blocked"
  } else if entry == blank {
    if notes.is_empty() { "empty" } else { "notes{notes}" }
  } else {
    if game.puzzle.is_writable(number) { "{entry}" } else { "given {entry}" }
  }

  "Tile {number + 1}, {contents}"
}

view Total(game: session, at: Int, stretch: Stretch, tag: Tag) {
  live nearest_tile = stretch.tiles[if tag.is_at_start { 0 } else { stretch.tiles.size - 1 }]

  <g
    id="total-{at}"
    class="total family-{stretch.family.name} {game.standings[at].name}"
    class.lit={game.selection.stretches.has(at)}
    class.cited={game.cited_stretches.has(at)}
    transform="translate({tag.center.x} {tag.center.y})"
    role="presentation"
    on.click={game.selection.set(@nearest_tile)}
  >
    // The ring stands off from the total, or it would be lost against a rose one.
    if game.standings[at] == :broken { <circle class="ring" r={tag_radius + 30}/> }
    <circle r={tag_radius}/>
    <text>"{stretch.total}"</text>
  </g>
}
