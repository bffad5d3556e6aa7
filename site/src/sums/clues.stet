// The rules of the puzzle, with no geometry in them. Tiles are known by their numbers.
import ../tiling/tile { Family }
import ./combinations { are_different }
import ./digits { Entry, blank }

pub data Stretch { family: Family, tiles: List<Int>, total: Int }

// `givens` has an entry for each tile. A tile that's in no stretch is blocked.
pub type Clues { pub readonly givens: List<Entry>, pub readonly stretches: List<Stretch> }
  claim every stretch in @stretches {
    every tile in stretch.tiles { 0 <= tile < @givens.size }
  }

pub fn Clues.new(take givens: List<Entry>, take stretches: List<Stretch>) -> Clues {
  require every stretch in stretches {
    every tile in stretch.tiles { 0 <= tile < givens.size }
  }

  Clues { givens, stretches }
}

// What a list with an item for each tile has for the tiles of this stretch.
pub fn Stretch.pick<T: Copy>(self, by_tile: [T]) -> List<T> {
  require every tile in @tiles { 0 <= tile < by_tile.size }
  claim result.size == @tiles.size
  claim every at, tile in @tiles { identical(result[at], by_tile[tile]) }

  @tiles.map(tile => by_tile[tile])
}

// The stretch is full, no digit repeats in it, and its total is exact.
pub spec fn meets(entries: [Entry], stretch: Stretch) -> Bool {
  require every tile in stretch.tiles { 0 <= tile < entries.size }

  own = stretch.tiles.map(tile => entries[tile])
  not own.has(blank) and are_different(own) and own.sum() == stretch.total
}

pub spec fn solves(entries: [Entry], clues: Clues) -> Bool {
  entries.size == clues.givens.size
    and (every tile, given in clues.givens { given == blank or entries[tile] == given })
    and every stretch in clues.stretches { meets(entries, stretch) }
}

pub fn Stretch.is_met_by(self, entries: [Entry]) -> Bool {
  require every tile in @tiles { 0 <= tile < entries.size }
  claim result == meets(entries, self)

  own = @pick(entries)
  for at, entry in own {
    if entry == blank or own[..at].has(entry) { return false }
  }

  own.sum() == @total
}

pub fn Clues.are_solved_by(self, entries: [Entry]) -> Bool {
  claim result == solves(entries, self)

  if entries.size != @givens.size { return false }
  for tile, given in @givens {
    if given != blank and entries[tile] != given { return false }
  }

  @stretches.all(stretch => stretch.is_met_by(entries))
}

// The places in `stretches` of those that a tile is in.
pub fn Clues.stretches_at(self, tile: Int) -> List<Int> {
  claim every at in result { 0 <= at < @stretches.size and @stretches[at].tiles.has(tile) }
  claim every at, stretch in @stretches {
    if stretch.tiles.has(tile) { result.has(at) }
  }

  var found = List<Int>()
  for at, stretch in @stretches {
    if stretch.tiles.has(tile) { found.push(at) }
  }

  found
}

// The other tiles of a tile's stretches, none of which may have its digit.
pub fn Clues.peers_of(self, tile: Int) -> List<Int> {
  claim every other in result { 0 <= other < @givens.size and are_peers(tile, other, self) }
  claim every other in 0..@givens.size {
    if are_peers(tile, other, self) { result.has(other) }
  }

  var peers = List<Int>()
  for stretch in @stretches {
    if stretch.tiles.has(tile) { peers.append(stretch.tiles.filter(other => other != tile)) }
  }

  peers
}

pub spec fn are_peers(a: Int, b: Int, clues: Clues) -> Bool {
  a != b and any stretch in clues.stretches { stretch.tiles.has(a) and stretch.tiles.has(b) }
}
