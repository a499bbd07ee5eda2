import ./ink { Drawing, Kind }

fn row_of(kind: Kind, drawing: Drawing, route_column: Column = 3) -> Proposal {
  Proposal { sketches: List.filled(column_count, Sketch { kind, drawing }), route_column }
}

fn kinds(land: Land) -> List<Kind> { land.tiles.values().map(tile => tile.sketch.kind) }

// Floods the real tiles from the coast, without looking at the route that the map keeps.
fn can_walk_north(land: Land) -> Bool {
  real = all_spots.filter(spot => land.tiles.get(spot)?.sketch.kind.is_real else false)
  var reached = real.filter(spot => spot.row == 0)
  for _ in 0..row_count {
    reached = real.filter(spot => reached.any(other => other.steps_to(spot) <= 1))
  }

  reached.any(spot => spot.row == row_count - 1)
}

test "a Dry that wants only mirages still leaves a route" (columns: [Column; 9]) {
  var land = Land()
  for _ in 0..row_count { land.lay(row_of(:town, :town)) }
  land = land.next_year()
  expect land.last_year.count((_, fate) => fate == :skipped) == 27
  for column in columns { land.lay(row_of(:salt, :lake, route_column: column)) }
  expect can_walk_north(land)
  expect kinds(land).count(kind => kind.is_real) == row_count
}

test "a watered town comes back real, and a skipped one as a mirage" {
  var land = Land()
  land.lay(row_of(:town, :town))
  land.pour(Spot { row: 0, column: 1 }, 1)
  land = land.next_year()
  land.lay(row_of(:lake, :lake))
  expect kinds(land) == [:lake, :town, :lake, :dunes, :lake, :dunes, :lake]
}

test "a town that the map never reached is skipped too" {
  var land = Land()
  land.lay(row_of(:town, :town))
  land.pour(Spot { row: 0, column: 1 }, 1)
  expect land.next_year().next_year().last_year.values() == [:skipped, :skipped, :skipped]
}

test "a downpour wets the facing edge of each neighbor, and nothing else" {
  var land = Land()
  for _ in 0..3 { land.lay(row_of(:lake, :lake)) }
  land.pour(Spot { row: 0, column: 3 }, 1)
  wet = land.tiles.map((spot, tile) => (spot, tile.dampness)).filter(((_, edges)) => edges != :dry)
  expect wet == [
    (Spot { row: 0, column: 2 }, :one(:east)),
    (Spot { row: 0, column: 4 }, :one(:west)),
    (Spot { row: 1, column: 2 }, :one(:south_east)),
    (Spot { row: 1, column: 3 }, :one(:south_west)),
  ]
}

test "a tile keeps its wet edge when it's rained on, and gets no new one" {
  var land = Land()
  land.lay(row_of(:lake, :lake))
  land.pour(Spot { row: 0, column: 3 }, 1)
  land.pour(Spot { row: 0, column: 2 }, 1)
  expect land.tiles.get(Spot { row: 0, column: 2 })?.dampness == :one(:east)
}
