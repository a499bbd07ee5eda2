// The second rows of many maps, each proposed after one downpour on the coast.
fn many_rows(cunning: Cunning, rained_column: Column = 3) -> List<List<Sketch>> {
  var land = Land()
  forests = List.filled(column_count, Sketch { kind: :forest, drawing: :forest })
  land.lay(Proposal { sketches: forests, route_column: 3 })
  land.pour(Spot { row: 0, column: rained_column }, 1)
  List.filled_by(300, seed => Dry { seed, cunning }.propose(land, 1).sketches)
}

fn many_mirages(cunning: Cunning) -> List<Sketch> {
  many_rows(cunning).flat_map(row => row.filter(sketch => not sketch.kind.is_real))
}

fn innocent_dyes(sketch: Sketch) -> (Bool, Bool) {
  real = real_kind(sketch.drawing)
  (real.has_dye(sketch.dye(true)), real.has_dye(sketch.dye(false)))
}

test "the Dry draws three rows ahead, and then waits" (seed: Int, cunning: Cunning) {
  dry = Dry { seed, cunning }
  var land = Land()
  for _ in 0..2 { dry.draw_ahead(edit land) }
  expect land.tiles.size == 21
  coast = land.route[0]
  land.pour(coast, 1)
  dry.draw_ahead(edit land)
  expect land.tiles.size == 28
}

test "the Forger's inks always share a dye with the real thing" {
  expect many_mirages(:careless).any(sketch => innocent_dyes(sketch) == (false, false))
  expect many_mirages(:forger).all(sketch => innocent_dyes(sketch) != (false, false))
}

test "the Ambusher crowds its mirages north of the monsoon" {
  rows = many_rows(:ambusher, rained_column: 0)
  expect rows.count(row => not row[0].kind.is_real) > 140
  expect rows.count(row => not row[6].kind.is_real) < 100
}

test "most of the Tempter's mirages are lakes" {
  (earlier, later) = (many_mirages(:ambusher), many_mirages(:tempter))
  expect 2 * earlier.count(sketch => sketch.drawing == :lake) < earlier.size
  expect 2 * later.count(sketch => sketch.drawing == :lake) > later.size
}

test "one wet edge never gives the Old Master away" {
  expect many_mirages(:tempter).any(sketch => not innocent_dyes(sketch).0)
  expect many_mirages(:master).all(sketch => innocent_dyes(sketch).0)
}

test "each trick shows from its own year on, and not before" {
  year = each(1, 2, 3, 4, 5)
  cunning = Cunning.all[year - 1]
  (drawn, rows) = (many_mirages(cunning), many_rows(cunning, rained_column: 0))
  expect drawn.all(sketch => innocent_dyes(sketch) != (false, false)) == (year >= 2)

  // An ambush should put about 90 more mirages near the monsoon than far from it.
  near = rows.count(row => not row[0].kind.is_real)
  far = rows.count(row => not row[6].kind.is_real)
  expect (near - far > 45) == (year >= 3)
  expect (2 * drawn.count(sketch => sketch.drawing == :lake) > drawn.size) == (year >= 4)
  expect drawn.all(sketch => innocent_dyes(sketch).0) == (year == 5)
}
