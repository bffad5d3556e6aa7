import random
import ./tile { Family }

const origin = Point { x: 0, y: 0 }

// Five fat tiles round one corner.
pub fn star() -> List<Tile> {
  Family.all.map(family => Tile { corner: origin, family, shape: :fat })
}

fn sample_patch(seed: Int, radius: Int) -> Patch {
  var rng = random.new(seed)
  loop {
    if Patch.random(radius, edit rng) is some(patch) { return patch }
  }
}

// Counts the sides that a ray from the point crosses, which owes nothing to the code under test.
fn is_inside(x: F64, y: F64, outline: [Point]) -> Bool {
  var crossings = 0
  for at, a in outline {
    b = outline[(at + 1) % outline.size]
    if (F64(a.y) > y) == (F64(b.y) > y) { continue }
    if x < F64(a.x) + (y - F64(a.y)) * F64(b.x - a.x) / F64(b.y - a.y) { crossings += 1 }
  }

  crossings % 2 == 1
}

test "a star has ten corners on its rim, and five ribbons of two tiles" {
  patch = Patch.of(star()) else panic("the star was refused")
  expect patch.rim.size == 10
  expect patch.ribbons.map(ribbon => "{ribbon.family.name} {ribbon.tiles[0]} {ribbon.tiles[1]}")
    == ["rose 4 0", "gold 0 1", "green 1 2", "blue 2 3", "violet 3 4"]
  expect patch.ribbons_through(2).map(ribbon => ribbon.family) == [Family.green, :blue]
}

test "tiles that overlap are refused" {
  thin = Tile { corner: origin, family: :rose, shape: :thin }
  expect not are_apart(thin, star()[0]) and not are_apart(thin, thin)
  expect are_apart(thin, star()[2])
  expect Patch.of(star() + [thin]) is none
}

test "a gap is refused, and so are tiles that only touch at a corner" {
  var tiles = copy sample_patch(1, 4000).tiles
  expect Patch.of(tiles) is not none
  _ = tiles.remove(tiles.find_where(tile => tile.center().length_squared() < 1000 * 1000) else 0)
  expect Patch.of(tiles) is none
  expect Patch.of([star()[0], star()[2]]) is none
  expect Patch.of([]) is none
}

// Four thin tiles curl round a triangular gap, until a corner of the last rests on a side of the
// first. All their bare sides make one loop. In most directions, rounding leaves a hair between
// them.
test "a gap is refused when it's shut in by a corner that rests on a side" {
  first = each(Family.all)
  (second, third) = (first.next().next(), first.next().next().next().next())
  tiles = [
    Tile { corner: origin, family: first, shape: :thin },
    Tile { corner: origin, family: second, shape: :thin },
    Tile { corner: third.edge(), family: second, shape: :thin },
    Tile { corner: third.edge(), family: third, shape: :thin },
  ]

  expect Patch.of(tiles[..3]) is not none
  expect Patch.of(tiles) is none
}

test "a point inside the rim is on exactly one tile, and one outside is on none" (seed: u32) {
  patch = sample_patch(seed, 3000)
  var rng = random.new(seed)
  for _ in 0..100 {
    (x, y) = (rng.float() * 8000.0 - 4000.0, rng.float() * 8000.0 - 4000.0)
    covering = patch.tiles.count(tile => is_inside(x, y, tile.corners()))
    expect covering == if is_inside(x, y, patch.rim) { 1 } else { 0 }
  }
}

test "nearly every seed gives a patch at the first try" {
  var made = 0
  for seed in 0..40 {
    var rng = random.new(seed)
    if Patch.random(4000, edit rng) is not none { made += 1 }
  }

  expect made >= 36
}

test "even small patches seldom come twice" {
  outlines = List.filled_by(100, seed => {
    tiles = sample_patch(seed, 3200).tiles
    tiles.map(tile => Tile { ..tile, corner: tile.corner.minus(tiles[0].corner) })
  })

  expect Set.of(outlines).size >= 97
}

test "a ribbon that's backward, cut short, broken or of the wrong family isn't traced" {
  expect Ribbon { family: :gold, tiles: [0, 1] }.is_traced(star())
  for tiles in [[1, 0][..], [0][..], [1][..], [0, 2][..], [0, 1, 7][..]] {
    expect not (Ribbon { family: :gold, tiles }).is_traced(star())
  }

  expect not (Ribbon { family: :rose, tiles: [0, 1] }).is_traced(star())
}
