// The river that runs down from the mountains when a year is won.
import ./cards { pots_in_town }
import ./grid { Spot, column_count, row_count }
import ./land { Land }
import ./tile { Tile }

// The pots that the river filled in one town.
pub data Filling { key town: Spot, pots: Int }

// Its towns are in the order that it came to them.
pub data River { fillings: List<Filling>, drops_to_sea: Size }

// Every spot, from the mountains southward and from west to east.
const downstream: List<Spot> = List.filled_by(row_count * column_count, index => {
  Spot { row: row_count - 1 - index / column_count, column: index % column_count }
})

// The empty pots here, if it's a real town that has had rain.
fn pots_set_out(land: Land, spot: Spot) -> Size {
  tile = land.tiles.get(spot) else return 0
  if tile.sketch.kind != :town or not tile.is_rained_on() { return 0 }
  max(0, pots_in_town - tile.water)
}

spec fn water_at(land: Land, spot: Spot) -> Int { land.tiles.get(spot)?.water else 0 }

spec fn is_thirsty(land: Land, spot: Spot) -> Bool {
  land.tiles.get(spot) is some(tile) and tile.sketch.kind == :town and 0 < tile.water < 3
}

spec fn is_upstream(spot: Spot, other: Spot) -> Bool {
  spot.row > other.row or (spot.row == other.row and spot.column < other.column)
}

internal fn run_down(edit land: Land, drops: Size) -> River {
  claim land.route == old land.route and identical(land.last_year, old land.last_year)

  // It only fills empty pots, in real towns that have had rain.
  claim every spot, tile in old land.tiles {
    land.tiles.get(spot) is some(now)
      and now == Tile { ..tile, water: now.water }
      and (now == tile or (is_thirsty(old land, spot) and tile.water < now.water <= 3))
  }

  // It fills each town before the next, and all of them before any goes to the sea.
  claim every spot: Spot {
    every later: Spot {
      if is_upstream(spot, later) and is_thirsty(land, spot) {
        water_at(land, later) == water_at(old land, later)
      }
    }
  }

  claim result.drops_to_sea == 0 or every spot: Spot { not is_thirsty(land, spot) }

  // Each drop fills one pot or goes to the sea, and the list says where.
  claim land.full_pots() + result.drops_to_sea == old land.full_pots() + drops
  claim every spot: Spot {
    result.fillings.filter(filling => filling.town == spot).sum(filling => filling.pots)
      == water_at(land, spot) - water_at(old land, spot)
  }

  var fillings = List<Filling>(), left = drops
  for town in downstream {
    pots = min(left, pots_set_out(land, town))
    if pots == 0 { continue }
    land.soak(town, pots)
    fillings.push(Filling { town, pots })
    left -= pots
  }

  River { fillings, drops_to_sea: left }
}
