// Where things go on the map, and the unsteady outlines that make them look drawn by hand. A shape
// depends only on its spot, so it can't hint at what the tile really is.
import math { tau }
import random { Rng }

import ../rules/grid { Side, Spot, column_count }

pub data Point { x: F64, y: F64 }

fn Point.svg(self) -> Text { "{@x.to_fixed(1)} {@y.to_fixed(1)}" }

const tile_radius = 45.5
const half_tile_width = 43.3
const row_height = 75.0

pub fn center(spot: Spot) -> Point { grid_point(spot.row, spot.easting()) }

pub fn grid_point(row: Int, easting: Int) -> Point {
  Point { x: 63.5 + half_tile_width * F64(easting), y: 775.0 - row_height * F64(row) }
}

fn tremor(spot: Spot, stroke: Int) -> Rng {
  random.stream(spot.row * column_count + spot.column, stroke)
}

fn wobble(edit rng: Rng, most: F64) -> F64 { (2.0 * rng.float() - 1.0) * most }

// Side n runs from corner n to corner n + 1.
fn corner(spot: Spot, number: Int) -> Point {
  var rng = tremor(spot, number % 6)
  angle = (F64(number) - 0.5) * tau / 6.0
  radius = tile_radius + wobble(edit rng, 1.2)
  Point { x: radius * angle.cos(), y: radius * angle.sin() }
}

pub fn outline(spot: Spot) -> Text {
  "M" + List.filled_by(6, number => corner(spot, number).svg()).join("L") + "Z"
}

pub fn edge(spot: Spot, side: Side) -> Text {
  var rng = tremor(spot, 10 + Int(side))
  (from, to) = (corner(spot, Int(side)), corner(spot, Int(side) + 1))
  bow = 0.5 + wobble(edit rng, 0.025)
  middle = Point { x: (from.x + to.x) * bow, y: (from.y + to.y) * bow }
  "M{from.svg()}Q{middle.svg()} {to.svg()}"
}

// A stain that has crept about `depth` inward from the eastern edge, with a ragged front. The
// caller turns it to face its own side.
pub fn stain(spot: Spot, side: Side, depth: F64) -> Text {
  var rng = tremor(spot, 20 + Int(side))
  var path = "M39.5 -23"
  for step in 1..24 {
    along = F64(step) / 12.0 - 1.0
    reach = depth * (1.0 - along.abs().pow(2.6)) * (1.0 + wobble(edit rng, 0.07))
    front = Point { x: 39.5 - reach, y: along * (23.0 - 0.4 * reach) }
    path.add("L{front.svg()}")
  }

  path + "L39.5 23Q50 0 39.5 -23Z"
}

pub fn trail(spots: [Spot]) -> Text { "M" + spots.map(spot => center(spot).svg()).join("L") }

// A line by way of these points, with its corners rounded off.
pub fn meander(points: [Point]) -> Text {
  var path = "M{points[0].svg()}"
  for at in 1..points.size {
    (point, next) = (points[at], points[min(at + 1, points.size - 1)])
    halfway = Point { x: (point.x + next.x) / 2.0, y: (point.y + next.y) / 2.0 }
    path.add("Q{point.svg()} {halfway.svg()}")
  }

  path
}
