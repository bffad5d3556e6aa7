// A link or a saved game names its puzzle by a level and a patch number alone, so the setter has to
// go on making the same puzzle from them. If these tests fail, undo the change to the setter.
// Recording links.txt afresh would break the links that people have shared, and lose their games.
import codec
import sha256
import ./in_wasm { set_parts }
import ./level { Level }

// Each line has a level, a patch number, and the fingerprint of the puzzle that was published.
const published: Str = embed "links.txt"

// Besides the first patches, there's a day's, the last that's drawn at random and the last of all.
// Gentle 7, Steady 106, Tricky 37 and Knotty 5 are among those that the setter starts again on.
fn pinned_numbers() -> List<Int> {
  List.filled_by(25, at => at + 1) + [37, 106, 999_999, 20_270_109, 99_999_999]
}

// The order counts, since a saved game has its marks by tile and its totals by stretch.
fn fingerprint(level: Level, number: Int) -> Text {
  parts = set_parts(level, number)
  var text = ""
  for at, tile in parts.tiles {
    text.add("{tile.corner.x},{tile.corner.y} {tile.family.name} {tile.shape.name} ")
    text.add("{parts.givens[at]}\n")
  }

  for stretch in parts.stretches {
    text.add("{stretch.family.name} {stretch.total}: {stretch.tiles.map(it => "{it}").join(" ")}\n")
  }

  codec.hex(sha256.sha256(text)[..6])
}

test "each pinned link still opens the puzzle that it was shared for" {
  set_time_limit(120s)
  (level, number) = (each(Level.all), each(pinned_numbers()))
  pinned = published.lines().filter_map(line => line.strip_prefix("{level.name} {number} "))
  expect pinned == [fingerprint(level, number)]
}
