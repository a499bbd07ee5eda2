// How far away the mountains are, for the sign that stands on them. It goes by what the player can
// see, since a figure that went round a hidden mirage would give it away.
import ./game { Move }
import ./grid { Row, Spot, all_spots, all_spots_are_in_order, row_count }
import ./ink { Kind, real_kind }
import ./season { Season, refusals_tell_nothing }

// A tile that isn't drawn yet may be real too.
fn may_be_real(season: Season, spot: Spot) -> Bool {
  claim result == not is_known_mirage(season, spot)

  sight = season.sight_at(spot) else return true
  sight.could_be(real_kind(sight.drawing))
}

spec fn is_known_mirage(season: Season, spot: Spot) -> Bool {
  season.sight_at(spot) is some(sight)
    and every kind: Kind { not kind.is_real or not sight.could_be(kind) }
}

// A way of at most this many tiles ends here. It starts where rain can fall now, and goes from tile
// to touching tile, but never over a known mirage.
spec fn has_way_to(season: Season, spot: Spot, tiles: Int) -> Bool {
  if tiles <= 0 or is_known_mirage(season, spot) { return false }
  season.refusal_at(spot) is none or any from: Spot {
    from.steps_to(spot) <= 1 and has_way_to(season, from, tiles - 1)
  }
}

spec fn has_way_north(season: Season, tiles: Int) -> Bool {
  any spot: Spot {
    spot.row == row_count - 1 and has_way_to(season, spot, tiles)
  }
}

// The rains on the shortest way north, with one for the mountains. This is none once they're in
// reach, or the year is over.
pub fn rains_away(season: Season) -> Int? {
  claim never panics
  claim (result is none) == (season.is_over() or season.reaches_mountains())
  claim if result is some(rains) {
    has_way_north(season, rains - 1)
      and every tiles in 0..rains - 1 { not has_way_north(season, tiles) }
  }

  if season.is_over() or season.reaches_mountains() { return none }
  open = open_ground(season)

  // The first rain reaches past all the land that's watered, so each later step costs one more.
  var reached = open.filter(spot => season.refusal_at(spot) is none)
  proof route_is_a_way(season, row_count - 1)
  for rains in 1..=row_count {
    invariant ends_ways(reached, season, rains)

    // No shorter way got there, so the first that does is the shortest.
    invariant every tiles in 0..rains { not has_way_north(season, tiles) }

    proof way_ends_north(reached, season, rains)
    if reached.any(spot => spot.row == row_count - 1) { return rains + 1 }
    reached = spread(reached, open)
  }

  panic("the Dry always leaves a real route north")
}

fn open_ground(season: Season) -> List<Spot> {
  claim every spot: Spot { result.has(spot) == not is_known_mirage(season, spot) }

  proof all_spots_are_in_order()
  all_spots.filter(spot => may_be_real(season, spot))
}

// The open tiles that are on or beside those reached.
fn spread(reached: [Spot], open: [Spot]) -> List<Spot> {
  claim every spot: Spot {
    result.has(spot)
      == (open.has(spot) and any from: Spot { from.steps_to(spot) <= 1 and reached.has(from) })
  }

  open.filter(spot => reached.any(from => from.steps_to(spot) <= 1))
}

// These are just the spots where a way of at most this many tiles can end.
spec fn ends_ways(spots: [Spot], season: Season, tiles: Int) -> Bool {
  every spot: Spot { spots.has(spot) == has_way_to(season, spot, tiles) }
}

proof fn way_ends_north(spots: [Spot], season: Season, tiles: Int) {
  require ends_ways(spots, season, tiles)
  claim has_way_north(season, tiles) == spots.any(spot => spot.row == row_count - 1)
}

// The real route, which goes straight on through the rows that aren't drawn.
spec fn route_spot(season: Season, row: Row) -> Spot {
  route = season.land.route
  Spot { row, column: route[min(row, route.size - 1)].column }
}

proof fn route_is_a_way(season: Season, row: Row) {
  require not season.is_over()
  claim has_way_to(season, route_spot(season, row), row + 1)
  claim row < row_count - 1 or has_way_north(season, row_count)

  if row > 0 { route_is_a_way(season, row - 1) }
}

proof fn ways_tell_nothing(season: Season, other: Season, tiles: Int) {
  require every spot: Spot { season.refusal_at(spot) == other.refusal_at(spot) }
  require every spot: Spot {
    is_known_mirage(season, spot) == is_known_mirage(other, spot)
  }

  claim every spot: Spot {
    has_way_to(season, spot, tiles) == has_way_to(other, spot, tiles)
  }

  if tiles > 0 { ways_tell_nothing(season, other, tiles - 1) }
}

// Two maps that look the same have the same sign, wherever their mirages really are.
pub proof fn sign_tells_nothing(season: Season, other: Season) {
  require season.is_over() == other.is_over() and season.is_gale_blowing == other.is_gale_blowing
  require every seen: Spot { season.sight_at(seen) == other.sight_at(seen) }
  claim rains_away(season) == rains_away(other)

  prove every spot: Spot { season.refusal_at(spot) == other.refusal_at(spot) } by {
    refusals_tell_nothing(season, other, spot)
  }

  refusals_tell_nothing(season, other, Spot { row: 0, column: 0 })
  prove every tiles: Int { has_way_north(season, tiles) == has_way_north(other, tiles) } by {
    ways_tell_nothing(season, other, tiles)
  }
}

proof fn way_may_dawdle(season: Season, spot: Spot, tiles: Int) {
  claim if has_way_to(season, spot, tiles) { has_way_to(season, spot, tiles + 1) }
}

// All the land that's been watered since the start is on a way of at most this many tiles.
spec fn has_kept_to_ways(start: Season, season: Season, rains: Int) -> Bool {
  rains >= 0
    and season.land.keeps_tiles_of(start.land)
    and (not season.is_gale_blowing or (rains == 0 and start.is_gale_blowing))
    and every spot: Spot {
      not season.land.holds_rain(spot)
        or start.land.holds_rain(spot)
        or has_way_to(start, spot, rains)
    }
}

proof fn rain_follows_a_way(start: Season, season: Season, spot: Spot, rains: Int) {
  require not start.is_over() and has_kept_to_ways(start, season, rains)
  require season.refusal_at(spot) is none
  claim if season.land.tiles[spot].sketch.kind.is_real { has_way_to(start, spot, rains + 1) }
}

// How many rains these moves take to win the year, if they do, and play no gale.
internal fn rains_to_win(start: Season, moves: [Move]) -> Int? {
  // Nobody gets there sooner than the sign said.
  claim if result is some(taken) and rains_away(start) is some(said) { taken >= said }

  if start.is_over() { return none }
  var season = copy start, rains = 0
  for move in moves {
    invariant has_kept_to_ways(start, season, rains)

    match move {
      :rain(place, spot) => {
        spec before = season
        season.rain(place, spot) catch _ { continue }
        proof rain_follows_a_way(start, before, spot, rains)
        prove every other: Spot {
          not has_way_to(start, other, rains) or has_way_to(start, other, rains + 1)
        } by {
          way_may_dawdle(start, other, rains)
        }

        rains += 1
      }
      :blow(:gale) | :next_year => return none
      :blow(wind) => season.blow(wind) catch _ { continue }
      :mountains => {
        season.rain_on_mountains() catch _ { continue }
        return rains + 1
      }
    }
  }

  none
}
