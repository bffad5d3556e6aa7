// A picture of how the tiling is made. It goes by degrees from straight lines, at 0, to tiles and
// their ribbons, at 100.
import random
import ../tiling/pentagrid { Crossing, Pentagrid }
import ../tiling/ribbon { Ribbon, trace_ribbons }
import ../tiling/tile { Point }
import ./outlines { course }

pub type Percent = Int where 0 <= it <= 100

// The sample is wider than the picture, so that its lines run off every side.
pub const crossings: List<Crossing> = sample_crossings()
pub const ribbons: List<Ribbon> = trace_ribbons(crossings.map(crossing => crossing.tile))

fn sample_crossings() -> List<Crossing> {
  var rng = random.new(5)
  Pentagrid.random(edit rng).crossings_within(7000)
}

pub fn grown_tile(crossing: Crossing, growth: Percent) -> List<Point> {
  crossing.tile.corners().map(corner => part_way(crossing.point, corner, growth))
}

pub fn grown_ribbon(ribbon: Ribbon, growth: Percent) -> List<Point> {
  stops = ribbon.tiles.map(at => crossings[at])
  edges = course(stops.map(stop => stop.tile), ribbon.family)
  var points = List<Point>()
  for at, stop in stops {
    points.push(part_way(stop.point, edges[at], growth))
    points.push(part_way(stop.point, edges[at + 1], growth))
  }

  points
}

fn part_way(from: Point, to: Point, growth: Percent) -> Point {
  Point { x: from.x + (to.x - from.x) * growth / 100, y: from.y + (to.y - from.y) * growth / 100 }
}

test "a ribbon starts as a straight line at right angles to the edges that it will cross" {
  for ribbon in ribbons {
    heights =
      grown_ribbon(ribbon, 0).map(it => (it.x * ribbon.family.x + it.y * ribbon.family.y) / 1000)
    expect heights.all(height => (height - heights[0]).abs() < 10)
  }
}

test "a tile grows from a point close by to its true place" {
  for crossing in crossings {
    expect grown_tile(crossing, 0) == List.filled(4, crossing.point)
    expect grown_tile(crossing, 100) == crossing.tile.corners()
    expect crossing.point.minus(crossing.tile.center()).length_squared() < 1200 * 1200
  }
}
