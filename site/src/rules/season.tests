import random

import ./dry { Cunning }
import ./grid { Row }
import ./ink { Drawing }
import ./land { Proposal }
import ./tile { Fate, Sketch }

// Each row of this map has a lake, a town, a forest, and then four false lakes.
fn sample(hand: List<Card>) -> Season {
  real: List<Sketch> = [
    Sketch { kind: :lake, drawing: :lake },
    Sketch { kind: :town, drawing: :town },
    Sketch { kind: :forest, drawing: :forest },
  ]

  sketches = real + List.filled(4, Sketch { kind: :salt, drawing: :lake })
  var land = Land()
  for _ in 0..row_count { land.lay(Proposal { sketches, route_column: 0 }) }
  Season(land, Dry { seed: 0, cunning: :careless }, hand)
}

fn lake(row: Row) -> Spot { Spot { row, column: 0 } }

const town = Spot { row: 0, column: 1 }
const mirage = Spot { row: 0, column: 3 }

test "rain on real land rises weaker, and opens the way north" {
  var season = sample([4, 9])
  expect season.rain(1, lake(1)) fails Refusal.out_of_reach
  season.rain(1, town)
  season.rain(0, lake(1))
  expect season.hand == [3, 4] and season.days_left == 14
}

test "rain on a mirage is gone, and opens nothing, though it still wets the neighbors" {
  var season = sample([4, 9])
  season.rain(1, mirage)
  expect season.hand == [4]
  expect season.rain(0, mirage) fails Refusal.dissolved
  beyond = Spot { row: 1, column: 2 }
  expect season.rain(0, beyond) fails Refusal.out_of_reach
  expect season.land.tiles.get(beyond)?.dampness == :one(:south_east)
}

test "the season ends with the last card" {
  var season = sample([1])
  expect season.rain(1, lake(0)) fails Refusal.not_held
  season.rain(0, lake(0))
  expect season.ending() == :out_of_rain
}

test "the mountains can be reached on the last day, and not after it" {
  wasted_days = each(6, 7)
  var season = sample([9, 9, 9, 9])
  for day in 0..wasted_days { season.rain(day % 4, lake(0)) }
  for row in 0..row_count {
    expect season.rain_on_mountains() fails Refusal.out_of_reach
    season.rain(row % 4, lake(row))
  }

  if wasted_days == 6 {
    season.rain_on_mountains()
    expect season.ending() == :arrived
  } else {
    expect season.rain_on_mountains() fails Refusal.season_over
    expect season.ending() == :out_of_days
  }
}

test "someone who knew the route would always arrive" (seed: Int, cunning: Cunning) {
  var rng = random.new(seed)
  var season = Season(Land(), Dry { seed, cunning }, cards.deal(edit rng))
  for row in 0..row_count { season.rain(0, season.land.route[row]) }
  season.rain_on_mountains()
  expect season.ending() == :arrived
}

// A blank map that remembers a town of this fate at each of the 27 sites.
fn land_after(fates: [Fate?]) -> Land {
  var land = Land()
  for row in 0..row_count {
    sketches = List.filled_by(column_count, column => {
      has_town = column % 2 == 1 and fates[3 * row + column / 2] is not none
      drawing: Drawing = if has_town { :town } else { :lake }
      Sketch { kind: real_kind(drawing), drawing }
    })

    land.lay(Proposal { sketches, route_column: 0 })
  }

  for at, site in all_spots.filter(spot => spot.is_town_site()) {
    if fates[at] == :watered { land.pour(site, 1) }
  }

  land.next_year()
}

fn follow_route(take season: Season) -> Ending? {
  for row in 0..row_count { season.rain(0, season.land.route[row]) }
  season.rain_on_mountains()
  season.ending()
}

test "the route leads north whatever became of last year's towns" (dry: Dry, fates: [Fate?; 27]) {
  land = land_after(fates)
  expect land.last_year.values() == fates.filter_map(fate => fate)
  var rng = random.new(dry.seed)
  expect follow_route(Season(land, dry, cards.deal(edit rng))) == :arrived
}

test "the route leads north when every site has a town, and they all had the same fate" {
  land = land_after(List<Fate?>.filled(27, each(Fate.watered, :skipped)))
  for seed in 0..20 {
    var rng = random.new(seed)
    dry = Dry { seed, cunning: Cunning.all[seed % 5] }
    expect follow_route(Season(land, dry, cards.deal(edit rng))) == :arrived
  }
}

test "the Dry lays the same map whatever else is in the hand" (dry: Dry, held_back: List<Card>) {
  played = List<Card>.filled(row_count, 9)
  var one = Season(Land(), dry, played), other = Season(Land(), dry, played + held_back)
  for row in 0..row_count {
    spot = one.land.route[row]
    one.rain(row, spot)
    other.rain(row, spot)
    expect one.land == other.land
  }
}

test "a town sends its wind when its third pot fills, and only then" {
  var season = sample([4, 9])
  season.rain(0, town)
  expect season.winds == [:fog]
  season.rain(0, town)
  expect season.winds == [:fog, :fog]
  season.rain(1, town)
  expect season.winds == [:fog, :fog]
}

test "fog wets the tiles in reach, and isn't spent when they're all settled" {
  var season = sample([9])
  expect season.blow(:fog) fails Refusal.wasted_wind
  season.rain(0, lake(0))
  season.blow(:fog)
  expect season.land.tiles.get(lake(1))?.bleeds().size == 2
  expect season.land.tiles.get(lake(2))?.bleeds().size == 0
  expect season.blow(:fog) fails Refusal.not_held
}

test "a gale carries one rain over a tile, and a sea breeze feeds every card" {
  var season = sample([9, 5, 5, 9])
  season.rain(0, town)
  season.rain(1, Spot { row: 1, column: 1 })
  season.rain(2, Spot { row: 2, column: 1 })
  expect season.winds == [:fog, :fog, :gale, :breeze]
  season.blow(:breeze)
  expect season.hand == [5, 3, 3, 9]
  expect season.refusal_at(lake(4)) == :out_of_reach
  season.blow(:gale)
  expect season.refusal_at(lake(5)) == :out_of_reach
  season.rain(0, lake(4))
  expect season.refusal_at(lake(6)) == :out_of_reach
}

test "a gale leaps from the sea, and to the mountains" {
  var season = sample([9, 9, 9])
  for row in 0..row_count - 1 { season.rain(0, lake(row)) }
  season.rain(1, Spot { row: 1, column: 1 })
  behind_coast = Spot { row: 1, column: 6 }
  expect not season.reaches_mountains() and season.refusal_at(behind_coast) == :out_of_reach
  season.blow(:gale)
  expect season.reaches_mountains() and season.refusal_at(behind_coast) is none
}

test "a mirage in the last row doesn't lead to the mountains" {
  var season = sample([9, 9, 9])
  for row in 0..row_count - 1 { season.rain(row % 2, Spot { row, column: 2 }) }
  season.rain(2, Spot { row: 8, column: 3 })
  expect season.rain_on_mountains() fails Refusal.out_of_reach
  season.rain(0, Spot { row: 8, column: 2 })
  expect season.rain_on_mountains() succeeds
}

test "a second gale would be wasted, and so would a breeze on cards that are all full" {
  expect not sample([9]).would_waste(:gale)
  expect Season { ..sample([9]), is_gale_blowing: true }.would_waste(:gale)
  expect not sample([9, 8]).would_waste(:breeze)
  expect sample([9, 9]).would_waste(:breeze)
}
