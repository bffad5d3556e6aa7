// Blocks tiles to cut a patch's ribbons into runs of a good length. Each run becomes a stretch.
import random { Rng }
import ../tiling/patch { Patch }
import ../tiling/ribbon { Ribbon }
import ./level { Level }

// Blocking is greedy, so it's done this many times and the one that blocks least is kept.
const attempts = 6

// Runs of two tiles or more, which all hang together. Each tile is in two of them or none. It gives
// up on a patch that would have more than a quarter of its tiles blocked.
pub fn cut_into_runs(patch: Patch, level: Level, edit rng: Rng) -> List<Ribbon>? {
  var layouts = List<List<Ribbon>>()
  for _ in 0..attempts {
    if cut_greedily(patch.ribbons, level, edit rng) is some(runs) { layouts.push(runs) }
  }

  best = try layouts.max_by(runs => open_tiles(runs))
  if open_tiles(best) * 4 >= patch.tiles.size * 3 { best } else { none }
}

fn cut_greedily(ribbons: [Ribbon], level: Level, edit rng: Rng) -> List<Ribbon>? {
  var runs: List<Ribbon> = ribbons
  while rng.choice(runs_to_cut(runs, level)) is some(too_long) {
    var tiles = copy too_long.tiles
    rng.shuffle(edit tiles)
    choices = tiles.map(tile => with_blocked(runs, tile)).filter(choice => are_connected(choice))
    runs = try choices.max_by(choice => merit(choice, level.usual))
  }

  runs
}

fn runs_to_cut(runs: [Ribbon], level: Level) -> List<Ribbon> {
  long = runs.filter(run => run.tiles.size > level.usual)
  if long.size > level.longer { long } else { long.filter(run => run.tiles.size > level.longest) }
}

// A good block leaves many tiles open, and shortens both of its runs if both are too long.
fn merit(runs: [Ribbon], longest: Int) -> Int {
  cuts_still_needed = runs.sum(run => run.tiles.size / (longest + 1))
  open_tiles(runs) - cuts_still_needed
}

fn open_tiles(runs: [Ribbon]) -> Int { runs.sum(run => run.tiles.size) / 2 }

// A tile that's left alone on a run is blocked too, since its total would give it away.
fn with_blocked(runs: [Ribbon], tile: Int) -> List<Ribbon> {
  pieces = runs.flat_map(run => split_at(run, tile))
  lone = pieces.first_where(run => run.tiles.size == 1) else return pieces
  with_blocked(pieces, lone.tiles[0])
}

fn split_at(run: Ribbon, tile: Int) -> List<Ribbon> {
  at = run.tiles.find(tile) else return [run]
  before = Ribbon { family: run.family, tiles: run.tiles[..at] }
  after = Ribbon { family: run.family, tiles: run.tiles[at + 1..] }
  [before, after].filter(piece => not piece.tiles.is_empty())
}

// Whether the runs make one puzzle, and not several islands.
fn are_connected(runs: [Ribbon]) -> Bool {
  first = runs.first() else return false
  var reached = Set.of(first.tiles), known = 0
  while reached.size > known {
    known = reached.size
    for run in runs {
      if run.tiles.any(tile => reached.has(tile)) {
        for tile in run.tiles { reached.add(tile) }
      }
    }
  }

  reached.size == open_tiles(runs)
}
