// Reads whole boards back at every level. The ribbons are traced here from the drawn corners alone,
// as a player would trace them, and the puzzle that the page set as Wasm is compared with one that
// was set natively.
import test_tabs { BrowserTab, css }
import ../play/hints { combinations_left }
import ../playing { open_puzzle, place_of, shown_on, touch }
import ../setting/level { Level }
import ../setting/puzzle { Puzzle }
import ../setting/setter { set_puzzle }
import ../tiling/tile { Family, Point }

with test_tabs

type Outline = List<Point>

fn open_board(level: Level, number: Int) -> (BrowserTab, Puzzle) {
  (open_puzzle("/?level={level.name}&patch={number}"), set_puzzle(level, number))
}

// The points of a polygon or a path, without the letters of its commands.
fn points_in(text: Str) -> List<Point> {
  text.replace("M", "").replace("Q", "").replace("L", "").split(' ').list().map(word => {
    [x, y] = word.split(',').list().filter_map(part => part.to_int()) else panic("not a point")
    Point { x, y }
  })
}

fn drawn(tab: BrowserTab, target: Str, attribute: Str) -> List<Point> {
  points_in(tab.attribute(css(target), attribute) else "")
}

fn outlines_on(tab: BrowserTab) -> List<Outline> {
  List.filled_by(tab.count(css(".tile")), tile => drawn(tab, "#tile-{tile}", "points"))
}

fn middle_of(corners: [Point]) -> Point {
  Point { x: corners.sum(it => it.x) / corners.size, y: corners.sum(it => it.y) / corners.size }
}

fn are_within(reach: Int, a: Point, b: Point) -> Bool {
  (a.x - b.x).pow(2) + (a.y - b.y).pow(2) < reach * reach
}

// The middles of a tile's sides that lie in this family's direction, of which it has two or none.
fn gates_of(outline: Outline, family: Family) -> List<Point> {
  outline
    .filter(corner => outline.has(corner.plus(family.edge())))
    .map(corner => middle_of([corner, corner.plus(family.edge())]))
}

// The tiles that can be reached from this one by stepping across this family's edges.
fn traced(
  start: Int,
  family: Family,
  outlines: [Outline],
  may_enter: fn(Int) -> Bool,
) -> List<Int> {
  gates = outlines.map(outline => gates_of(outline, family))
  var reached = List<Int>(), next: List<Int> = [start]
  while next.pop() is some(tile) {
    if reached.has(tile) or gates[tile].is_empty() or not may_enter(tile) { continue }
    reached.push(tile)
    for other, own in gates {
      if own.any(gate => gates[tile].has(gate)) { next.push(other) }
    }
  }

  reached.sorted()
}

// Whether just these tiles have these classes.
fn are_marked(tab: BrowserTab, tiles: [Int], classes: Str) -> Bool {
  selector = tiles.map(tile => "#tile-{tile}.{classes}").join(", ")
  tab.count(css(".tile.{classes}")) == tiles.size
    and (tiles.is_empty() or tab.count(css(selector)) == tiles.size)
}

// After its start, a path bends at an edge and then passes through a tile's middle, in turn. These
// are the tiles that it goes through, if each bend is the middle of an edge that the ribbon
// crosses.
fn tiles_along(path: [Point], family: Family, outlines: [Outline]) -> List<Int> {
  var tiles = List<Int>()
  for at in 2..path.size by 2 {
    tile = outlines.find_where(it => middle_of(it) == path[at]) else panic("not a tile's middle")
    expect gates_of(outlines[tile], family).has(path[at - 1])
    if tiles.last() is some(last) { expect gates_of(outlines[last], family).has(path[at - 1]) }
    tiles.push(tile)
  }

  tiles
}

test "every tile, bead, band and total is drawn where it belongs" {
  set_time_limit(120s)
  (tab, puzzle) = open_board(each(Level.all), each(2, 20270109))
  outlines = outlines_on(tab)
  expect outlines == puzzle.patch.tiles.map(tile => tile.corners().map(corner => corner))
  expect drawn(tab, ".rim", "points") == puzzle.patch.rim
  expect are_marked(
    tab,
    List.filled_by(outlines.size, it => Int(it)).filter(it => puzzle.answer[it] == 0),
    "blocked",
  )
  expect tab.count(css(".bead")) == puzzle.open_tiles().size
  for tile in puzzle.open_tiles() {
    given = puzzle.clues.givens[tile]
    expect points_in(place_of(tab, "#bead-{tile}")) == [middle_of(outlines[tile])]
    expect shown_on(tab, tile).join("") == if given == 0 { "" } else { "{given}" }
  }

  stretches = puzzle.clues.stretches
  expect tab.count(css(".band")) == stretches.size and tab.count(css(".total")) == stretches.size
  for at, stretch in stretches {
    path = drawn(tab, "#band-{at}.family-{stretch.family.name}", "d")
    tiles = tiles_along(path, stretch.family, outlines)
    expect tiles.sorted()
      == traced(stretch.tiles[0], stretch.family, outlines, it => puzzle.answer[it] != 0)
    total = "#total-{at}.family-{stretch.family.name}"
    expect tab.texts(css(total)) == ["{tiles.sum(tile => puzzle.answer[tile])}"]
    expect points_in(place_of(tab, total)) == [path[0]] and are_within(300, path[0], path[1])
  }
}

test "no total covers another or a bead, or is cut off by the frame" {
  set_time_limit(120s)
  (tab, puzzle) = open_board(each(Level.all), 1208)
  [left, top, width, height] = (tab.attribute(css("#board"), "viewBox") else "").split(' ')
      .list()
      .filter_map(it => it.to_int())
    else panic("no frame")
  var discs = puzzle.open_tiles().map(tile => disc_of(tab, "#bead-{tile}"))
  for at in 0..puzzle.clues.stretches.size {
    (center, radius) = disc_of(tab, "#total-{at}")
    expect not discs.any(((other, its_radius)) => are_within(radius + its_radius, center, other))
    expect left + radius <= center.x <= left + width - radius
    expect top + radius <= center.y <= top + height - radius
    discs.push((center, radius))
  }
}

fn disc_of(tab: BrowserTab, id: Str) -> (Point, Int) {
  radius = tab.attribute(css("{id} > circle"), "r")?.to_int() else panic("no radius")
  (points_in(place_of(tab, id))[0], radius)
}

test "touching any tile lights its two ribbons and stretches, and lists their combinations" {
  set_time_limit(120s)
  (tab, puzzle) = open_board(each(Level.all), 3)
  outlines = outlines_on(tab)
  for tile, outline in outlines {
    touch(tab, tile)
    var lit = Set<Int>(), bright = Set<Int>()
    for family in Family.all.filter(it => not gates_of(outline, it).is_empty()) {
      ribbon = traced(tile, family, outlines, _ => true)
      thread = drawn(tab, ".thread.family-{family.name}", "d")
      expect tiles_along(thread, family, outlines).sorted() == ribbon
      expect ribbon.all(it => it == tile or tab.count(css("#tile-{it}.family-{family.name}")) == 1)
      for other in ribbon { lit.add(other) }
      for other in traced(tile, family, outlines, it => puzzle.answer[it] != 0) {
        bright.add(other)
      }
    }

    expect tab.count(css(".thread")) == 2 and are_marked(tab, [tile], "selected")
    expect are_marked(tab, lit.keys(), "lit") and are_marked(tab, bright.keys(), "in-stretch")
    expect_cards(tab, tile, puzzle)
  }
}

// The list of combinations is proved, so this only asks that it's the one that shows.
fn expect_cards(tab: BrowserTab, tile: Int, puzzle: Puzzle) {
  count = if puzzle.answer[tile] == 0 { 0 } else { 2 }
  expect [".stretch", ".band.lit", ".total.lit"].all(part => tab.count(css(part)) == count)
  for at, stretch in puzzle.clues.stretches {
    if not stretch.tiles.has(tile) { continue }
    expect tab.count(css("#band-{at}.lit, #total-{at}.lit")) == 2
    listed = tab.texts(css(".stretch.family-{stretch.family.name} li"))
    left = combinations_left(at, puzzle.clues, puzzle.clues.givens)
    expect listed.map(set => set.replace(" ", ""))
      == left.map(set => set.list().map(it => "{it}").join(""))
  }
}
