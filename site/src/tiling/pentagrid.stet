// De Bruijn's way to make a Penrose tiling. Draw five families of evenly spaced parallel lines, and
// put a diamond wherever two lines cross, with its edges at right angles to them.
import random { Rng }
import ./golden { Golden }
import ./tile { Family, Point, Shape, Tile, edge_length }

const line_spacing = 1000

// Each family is slid sideways by its shift. Three lines can only meet in a point if one of them
// passes through the origin, so no shift is 0. The tiling is Penrose's if they add up to a whole
// number of spacings.
pub type Pentagrid { shifts: List<Int> }
  claim @shifts.size == 5 and @shifts.sum() % line_spacing == 0
  claim every shift in @shifts { 0 < shift < line_spacing }

pub fn Pentagrid.random(edit rng: Rng) -> Pentagrid {
  loop {
    var shifts = List<Int>()
    for _ in 0..5 { shifts.push(rng.between(1, line_spacing - 1)) }
    shifts[4] = (-shifts[..4].sum()).floor_mod(line_spacing)
    if shifts[4] != 0 { return Pentagrid { shifts } }
  }
}

// A point where two lines cross, on a grid that's scaled to lie under the tiling, and its tile.
pub data Crossing { point: Point, tile: Tile }

// The tiles whose centers are within `radius` of the origin.
pub fn Pentagrid.tiles_within(self, radius: Int) -> List<Tile> {
  @crossings_within(radius).map(crossing => crossing.tile)
}

pub fn Pentagrid.crossings_within(self, radius: Int) -> List<Crossing> {
  // The lines of a family stand for ribbons that are two and a half edges apart.
  reach = radius * 2 / (5 * edge_length) + 3
  var crossings = List<Crossing>()
  for family in Family.all {
    for shape in Shape.all {
      for first_line in -reach..=reach {
        for second_line in -reach..=reach {
          tile = @tile_at(family, shape, first_line, second_line)
          if tile.center().length_squared() > radius * radius { continue }
          crossings.push(Crossing { point: @point_of(tile, first_line, second_line), tile })
        }
      }
    }
  }

  crossings
}

// The tile for the point where two lines cross. Its corner is found by going one edge in each
// family's direction for every line of that family between the origin and the point.
fn Pentagrid.tile_at(self, first: Family, shape: Shape, first_line: Int, second_line: Int) -> Tile {
  second = Tile { corner: Point { x: 0, y: 0 }, family: first, shape }.second_family()
  heights = heights_at(shape, @height_of(first, first_line), @height_of(second, second_line))
  var corner = Point { x: 0, y: 0 }, family = first
  for height in heights {
    lines_passed = (height.floor() + @shifts[Int(family)]).floor_div(line_spacing)
    corner = corner.plus(family.edge().times(lines_passed))
    family = family.next()
  }

  // That count includes the two crossing lines, so it led to the far corner.
  Tile { corner: corner.minus(first.edge()).minus(second.edge()), family: first, shape }
}

// This is only for showing how the tiling is made, so it can be rounded.
fn Pentagrid.point_of(self, tile: Tile, first_line: Int, second_line: Int) -> Point {
  (first, second) = (tile.family, tile.second_family())
  (a, b) = (@height_of(first, first_line), @height_of(second, second_line))
  area = first.across(second.edge())
  scale = edge_length * edge_length * 5 / (2 * line_spacing)
  var point = Point {
    x: (a * second.y - b * first.y) * scale / area,
    y: (b * first.x - a * second.x) * scale / area,
  }

  for family in Family.all {
    shift = @shifts[Int(family)]
    point =
      point.plus(Point { x: family.x * shift / line_spacing, y: family.y * shift / line_spacing })
  }

  point
}

// How far a line is from the origin, in the direction of its family's edges.
fn Pentagrid.height_of(self, family: Family, line: Int) -> Int {
  line * line_spacing - @shifts[Int(family)]
}

// A point's heights in all five directions, from those in a tile's two. It uses one fact about
// pentagons: a height divided by φ is the sum of the heights on either side of it.
fn heights_at(shape: Shape, first: Int, second: Int) -> List<Golden> {
  next = match shape {
    :fat => Golden { whole: second }
    :thin => Golden { whole: 0, phis: first + second }
  }

  var heights: List<Golden> = [Golden { whole: first }, next]
  for at in 2..5 {
    heights.push(heights[at - 1].over_phi().minus(heights[at - 2]))
  }

  heights
}
