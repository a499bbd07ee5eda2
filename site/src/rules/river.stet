// The river that runs down from the mountains when a year is won.
import ./cards { pots_in_town }
import ./grid { Spot, column_count, row_count }
import ./land { Land }
import ./tile { Tile }

// The pots that the river filled in one town.
pub data Filling { key town: Spot, pots: Int }

// Its towns are in the order that it came to them.
pub data River { fillings: List<Filling>, drops_to_sea: Size }

// Every spot, from the mountains southward and from west to east.
const downstream: List<Spot> = List.filled_by(row_count * column_count, index => {
  Spot { row: row_count - 1 - index / column_count, column: index % column_count }
})

// The empty pots here, if it's a real town that has had rain.
fn pots_set_out(land: Land, spot: Spot) -> Size {
  tile = land.tiles.get(spot) else return 0
  if tile.sketch.kind != :town or not tile.is_rained_on() { return 0 }
  max(0, pots_in_town - tile.water)
}

spec fn water_at(land: Land, spot: Spot) -> Int { land.tiles.get(spot)?.water else 0 }

spec fn is_thirsty(land: Land, spot: Spot) -> Bool {
  land.tiles.get(spot) is some(tile) and tile.sketch.kind == :town and 0 < tile.water < 3
}

spec fn is_upstream(spot: Spot, other: Spot) -> Bool {
  spot.row > other.row or (spot.row == other.row and spot.column < other.column)
}

spec fn place_downstream(spot: Spot) -> Int {
  (row_count - 1 - spot.row) * column_count + spot.column
}

proof fn downstream_is_in_order() {
  claim downstream.size == row_count * column_count
  claim every at, spot in downstream { place_downstream(spot) == at }
  claim every spot: Spot { downstream[place_downstream(spot)] == spot }
}

// Nothing has changed but empty pots, in real towns that had had rain.
internal spec fn only_fills_pots(before: Land, after: Land) -> Bool {
  after.route == before.route
    and identical(after.last_year, before.last_year)
    and every spot, tile in before.tiles {
      after.tiles.get(spot) is some(now)
        and now == Tile { ..tile, water: now.water }
        and (now == tile or (is_thirsty(before, spot) and tile.water < now.water <= 3))
    }
}

// No drop has gone past an empty pot, either to a later town or to the sea.
internal spec fn River.fills_in_order(self, before: Land, after: Land) -> Bool {
  every spot: Spot {
    if is_thirsty(after, spot) {
      @drops_to_sea == 0 and every later: Spot {
        not is_upstream(spot, later) or water_at(after, later) == water_at(before, later)
      }
    }
  }
}

internal spec fn River.lists_its_pots(self, before: Land, after: Land) -> Bool {
  every spot: Spot {
    @fillings.filter(filling => filling.town == spot).sum(filling => filling.pots)
      == water_at(after, spot) - water_at(before, spot)
  }
}

internal fn run_down(edit land: Land, drops: Size) -> River {
  claim only_fills_pots(old land, land)
  claim result.fills_in_order(old land, land)
  claim result.lists_its_pots(old land, land)

  // Each drop fills one pot or goes to the sea.
  claim land.full_pots() + result.drops_to_sea == old land.full_pots() + drops

  proof downstream_is_in_order()
  var fillings = List<Filling>(), left = drops
  for at, town in downstream {
    invariant every spot: Spot {
      place_downstream(spot) < at or water_at(land, spot) == water_at(old land, spot)
    }

    invariant every spot: Spot {
      if place_downstream(spot) < at and is_thirsty(land, spot) {
        left == 0 and every later: Spot {
          not is_upstream(spot, later) or water_at(land, later) == water_at(old land, later)
        }
      }
    }

    pots = min(left, pots_set_out(land, town))
    if pots == 0 { continue }
    land.soak(town, pots)
    fillings.push(Filling { town, pots })
    left -= pots
  }

  River { fillings, drops_to_sea: left }
}
