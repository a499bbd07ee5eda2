import ./games { after_rains, way_north }
import ./rules/diary { Diary }

const c3 = Spot { row: 2, column: 2 }
const d3 = Spot { row: 2, column: 3 }
const g9 = Spot { row: 8, column: 6 }

test "the lens keeps its tile while the mountains have the ring" {
  (start, shown) = each((Ring.unmoved, Spot { row: 0, column: 3 }), (Ring.on_tile(c3), c3))
  expect start.target() == :tile(shown) and start.lens_spot() == shown
  ring = start.aimed_at(:mountains).aimed_at(:mountains)
  expect ring.target() == :mountains and ring.lens_spot() == shown
}

test "an arrow stops at what isn't drawn, and reaches the mountains only from the last row" {
  (opening, whole) = (Diary(1).replay().season, after_rains(way_north).replay().season)
  expect Ring.on_tile(c3).step(1, 0, opening) == :tile(c3)
  expect Ring.on_tile(c3).step(1, 0, whole) == :tile(Spot { row: 3, column: 2 })
  expect Ring.on_tile(g9).step(0, 1, whole) == :tile(g9)
  expect Ring.on_tile(g9).step(1, 0, whole) == :mountains
}

test "from the mountains, north stays there, and the other arrows go by the tile in the lens" {
  (ring, season) = (Ring.on_mountains(c3), Diary(1).replay().season)
  expect ring.step(1, 0, season) == :mountains
  expect ring.step(-1, 0, season) == :tile(c3) and ring.step(0, 1, season) == :tile(d3)
}
