// One diamond, and the five directions that its edges can have. All coordinates are whole numbers,
// and the page draws those very numbers, so nothing here depends on rounding.

pub const edge_length = 1000

pub data Point { x: Int, y: Int }

pub fn Point.plus(self, other: Point) -> Point { Point { x: @x + other.x, y: @y + other.y } }

pub fn Point.minus(self, other: Point) -> Point { Point { x: @x - other.x, y: @y - other.y } }

pub fn Point.times(self, factor: Int) -> Point { Point { x: @x * factor, y: @y * factor } }

pub fn Point.halfway_to(self, other: Point) -> Point {
  Point { x: (@x + other.x) / 2, y: (@y + other.y) / 2 }
}

pub fn Point.length_squared(self) -> Int { @x * @x + @y * @y }

// A family of parallel edges, which is named for the color of the ribbons that cross them. Each is
// a fifth of a turn clockwise from the one before.
pub table Family | x: Int | y: Int {
  rose           | 0      | -1000
  gold           | 951    | -309
  green          | 588    | 809
  blue           | -588   | 809
  violet         | -951   | -309
}

pub fn Family.edge(self) -> Point { Point { x: @x, y: @y } }

pub table Family.next(self) -> Family {
  :rose   => :gold
  :gold   => :green
  :green  => :blue
  :blue   => :violet
  :violet => :rose
}

// How far a point lies to one side of this family's edges. Its ribbons run that way.
pub fn Family.across(self, point: Point) -> Int { @x * point.y - @y * point.x }

pub type Shape = fat | thin

// A tile has two edges that leave `corner`: one of `family`, and one that's a fifth of a turn
// further round if it's fat, or two fifths if it's thin.
pub data Tile { corner: Point, family: Family, shape: Shape }

pub fn Tile.second_family(self) -> Family {
  match @shape {
    :fat => @family.next()
    :thin => @family.next().next()
  }
}

pub fn Tile.has_family(self, family: Family) -> Bool {
  family == @family or family == @second_family()
}

// The corners, going clockwise.
pub fn Tile.corners(self) -> [Point; 4] {
  (first, second) = (@family.edge(), @second_family().edge())
  [@corner, @corner.plus(first), @corner.plus(first).plus(second), @corner.plus(second)]
}

pub fn Tile.center(self) -> Point { @corner.halfway_to(@corners()[2]) }
