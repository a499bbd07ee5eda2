fn neighbors(spot: Spot) -> List<(Int, Int, Side)> {
  all_spots
    .filter(other => spot.touches(other))
    .map(other => { (Int(other.row), Int(other.column), spot.side_toward(other)) })
}

test "an inland tile has a neighbor on each of its six sides" {
  expect neighbors(Spot { row: 1, column: 2 }) == [
    (0, 2, :south_west), (0, 3, :south_east), (1, 1, :west),
    (1, 3, :east), (2, 2, :north_west), (2, 3, :north_east),
  ]
}

test "the map doesn't wrap round at its corner" {
  expect neighbors(Spot { row: 0, column: 0 }) == [(0, 1, :east), (1, 0, :north_east)]
}

test "twelve tiles are two steps from the middle" {
  expect all_spots.count(spot => spot.steps_to(Spot { row: 4, column: 3 }) == 2) == 12
}
