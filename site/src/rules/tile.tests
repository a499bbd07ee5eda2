test "a false lake keeps its secret for one wet edge, and not for two" {
  var tile = Tile { sketch: Sketch { kind: :salt, drawing: :lake } }
  expect tile.bare_sight().possibilities() == [:lake, :dunes, :salt, :stones]
  tile.dampen(:south_west)
  expect tile.bleeds() == [Bleed { side: :south_west, dye: :blue }]
  expect tile.bare_sight().possibilities() == [:lake, :salt]
  tile.dampen(:east)
  expect tile.bleeds().last() == Bleed { side: :east, dye: :red }
  expect tile.bare_sight().possibilities() == [:salt]
}

test "a carelessly loaded pen gives a mirage away at once" {
  var tile = Tile { sketch: Sketch { kind: :salt, drawing: :lake, is_reversed: true } }
  tile.dampen(:west)
  expect tile.bare_sight().possibilities() == [:salt, :stones]
}

test "water from the same side creeps on to another edge" (sketch: Sketch, side: Side) {
  var tile = Tile { sketch }
  for _ in 0..3 { tile.dampen(side) }
  bleeds = tile.bleeds()
  expect bleeds.size == 2 and bleeds[0].side == side and bleeds[1].side != side
}
