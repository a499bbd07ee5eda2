// One year's monsoon, from the sea to the mountains.
import ./cards { Card, drops_kept, risen, strongest }
import ./dry { Dry }
import ./grid { Spot, all_spots, all_spots_are_in_order, column_count, row_count }
import ./ink { Kind, real_kind }
import ./land { Land }
import ./river { River, only_fills_pots, run_down }
import ./tile { Sight }
import ./wells { Well, well_card, well_gift }
import ./winds { Wind, wind_earned, wind_sent_from }

part season/fair_play, season/rain_claims

pub const most_days = 16

pub type Days = Int where 0 <= it <= most_days
pub type Ending = arrived | out_of_days | out_of_rain

pub type Refusal = season_over | season_not_over | not_held | out_of_reach | dissolved | wasted_wind

// What a year allows the monsoon. The Dry is never shown it.
pub data Terms { days: Days = most_days, has_river: Bool = false, wells: List<Spot> = [] }

pub type Season {
  pub readonly land: Land,
  pub readonly dry: Dry,
  pub readonly terms: Terms,
  pub readonly hand: List<Card>,
  pub readonly days_left: Days,
  pub readonly winds: List<Wind> = [:fog],
  pub readonly is_gale_blowing: Bool = false,
  pub readonly river: River? = none,
  has_arrived: Bool = false,
}
  // The Dry has always drawn three rows beyond the sea and the monsoon, if there's room for them.
  claim @land.route.size >= 3
  claim every spot: Spot {
    not @land.holds_rain(spot) or @land.route.size >= min(row_count, spot.row + 4)
  }
  // A year is never won without rain on real land in the far north.
  claim if @has_arrived {
    any spot: Spot { spot.row >= row_count - 2 and @land.holds_rain(spot) }
  }
  claim (@river is not none) == (@has_arrived and @terms.has_river)
  // A well stands only under a green flag.
  claim every spot in @terms.wells { @land.last_year.get(spot) == :watered }

// Spray from the sea wets both southern edges of the coast, so the first step is never a guess.
pub fn Season.new(
  take land: Land,
  dry: Dry,
  take hand: List<Card>,
  terms: Terms = Terms {},
) -> Season {
  proved require every spot in terms.wells { land.last_year.get(spot) == :watered }
  claim result.terms == terms and result.days_left == terms.days
  claim result.hand == old hand and not result.has_arrived
  claim every spot, tile in result.land.tiles { spot.row > 0 or tile.bleeds().size == 2 }
  claim every spot, tile in result.land.tiles {
    (old land.tiles).has(spot) or (tile.water == 0 and (spot.row == 0 or tile.dampness == :dry))
  }

  dry.draw_ahead(edit land)
  for column in 0..column_count {
    invariant every spot, tile in land.tiles {
      spot.row > 0 or spot.column >= column or tile.dampness is :two(_, _)
    }

    land.dampen(Spot { row: 0, column }, :south_west)
    land.dampen(Spot { row: 0, column }, :south_east)
  }

  Season { land, dry, terms, hand, days_left: terms.days }
}

pub fn Season.ending(self) -> Ending? {
  claim (result == :arrived) == @has_arrived
  claim (result is none) == (not @has_arrived and @days_left > 0 and @hand.size > 0)

  if @has_arrived { return :arrived }
  if @days_left == 0 { return :out_of_days }
  if @hand.is_empty() { return :out_of_rain }
  none
}

pub fn Season.is_over(self) -> Bool { @ending() is not none }

// A town's first rain uses its well.
fn Season.well_at(self, spot: Spot) -> Well? {
  if not @terms.wells.has(spot) { return none }
  if @land.is_watered(spot) { :used } else { :full }
}

// This is the page's only way to look at a tile.
pub fn Season.sight_at(self, spot: Spot) -> Sight? {
  claim (result is none) == not @land.tiles.has(spot)
  claim if result is some(sight) and @land.tiles.get(spot) is some(tile) {
    sight.could_be(tile.sketch.kind)
      and sight.drawing == tile.sketch.drawing
      and sight.water == tile.water
      and sight.bleeds == tile.bleeds()
      and sight.last_year == @land.last_year.get(spot)
      and (sight.well is not none) == @terms.wells.has(spot)
      and (sight.well == :full) == (@terms.wells.has(spot) and tile.water == 0)
      and (sight.revealed is not none) == (tile.water > 0 or @is_over())
  }

  // Last year settled whether its towns are real, so they're never left in doubt.
  claim if result is some(sight) and @land.last_year.get(spot) is some(fate) {
    every kind: Kind {
      not sight.could_be(kind) or kind.is_real == (fate == :watered)
    }
  }

  @land.tiles.get(spot)
    ?.sight(is_season_over: @is_over(), last_year: @land.last_year.get(spot), well: @well_at(spot))
}

pub fn Season.revealed_route(self) -> List<Spot>? {
  claim if @is_over() { result == some(@land.route) } else { result is none }

  if @is_over() { @land.route } else { none }
}

fn Season.reach(self) -> Int {
  if @is_gale_blowing { 2 } else { 1 }
}

// Rain can fall on the coast, or on or beside real land that has had some. A gale adds a step.
spec fn Season.is_within_reach(self, spot: Spot) -> Bool {
  steps = if @is_gale_blowing { 2 } else { 1 }
  spot.row < steps or any from: Spot { @land.holds_rain(from) and from.steps_to(spot) <= steps }
}

fn Season.reaches(self, spot: Spot) -> Bool {
  claim result == @is_within_reach(spot)

  proof all_spots_are_in_order()
  spot.row < @reach()
    or all_spots.any(from => from.steps_to(spot) <= @reach() and @land.is_watered(from))
}

pub fn Season.reaches_mountains(self) -> Bool {
  claim result == any from: Spot {
    @land.holds_rain(from)
      and (from.row == row_count - 1 or (@is_gale_blowing and from.row == row_count - 2))
  }

  all_spots.any(from => from.row + @reach() >= row_count and @land.is_watered(from))
}

// Why rain can't fall on this spot now, or none if it can.
pub fn Season.refusal_at(self, spot: Spot) -> Refusal? {
  claim (result is none)
    == (not @is_over()
      and @is_within_reach(spot)
      and @land.tiles.get(spot) is some(target)
      and (target.water == 0 or target.sketch.kind.is_real))

  if @is_over() { return :season_over }
  tile = @land.tiles.get(spot) else return :out_of_reach
  if tile.is_rained_on() and not tile.is_watered() { return :dissolved }
  if @reaches(spot) { none } else { :out_of_reach }
}

// Plays the card that's at this place in the hand. season/rain_claims.stet spells out its claims.
pub fn Season.rain(edit self, place: Size, spot: Spot) {
  claim succeeds == (old @refusal_at(spot) is none and place < old @hand.size)
  claim if fails { identical(self, old self) }
  claim keeps_what_is_settled(old self, self)

  // The card.
  claim if succeeds { changes_just_that_card(old self, self, place, spot) }
  claim if succeeds { spares_card_on_sure_land(old self, self, place, spot) }
  claim if succeeds { leaves_its_drops_on_tile(old self, self, place, spot) }

  // The map.
  claim if succeeds { waters_just_that_tile(old self, self, spot) }
  claim if succeeds { gains_nothing_by_mirage(old self, self, spot) }
  claim if succeeds { wets_just_its_neighbors(old self, self, spot) }

  // The day, the well and the winds.
  claim if succeeds { takes_day_or_well(old self, self, spot) }
  claim if succeeds { ends_gale_and_earns_wind(old self, self, spot) }

  if @refusal_at(spot) is some(refusal) { fail refusal }
  card = @hand.get(place) else fail Refusal.not_held
  tile = @land.tiles.get(spot) else fail Refusal.out_of_reach
  kind = tile.sketch.kind
  from_well = if @well_at(spot) == :full { some(well_gift(@hand.size, card)) } else { none }
  match risen(card, kind) {
    some(weaker) => @hand[place] = weaker
    none => _ = @hand.remove(place)
  }

  if wind_earned(spot, kind, tile.water, card) is some(wind) { @winds.push(wind) }
  if from_well == :day_and_card { @hand.push(well_card) }
  if from_well is none { @days_left -= 1 }
  @is_gale_blowing = false
  @land.pour(spot, drops_kept(card, kind))
  @dry.draw_ahead(edit @land)
}

// Any card will do for the last step, which takes a day like the others.
pub fn Season.rain_on_mountains(edit self) {
  claim succeeds == (not old @is_over() and old @reaches_mountains())
  claim if fails { identical(self, old self) } else { @ending() == :arrived }
  claim if succeeds and not @terms.has_river {
    identical(self, Season { ..old self, days_left: old @days_left - 1, has_arrived: true })
  }

  // The river takes the whole hand, and sends no wind.
  claim if succeeds and @terms.has_river {
    arrived = Season { ..old self, days_left: old @days_left - 1, has_arrived: true, river: @river }
    identical(self, Season { ..arrived, land: @land, hand: [] })
  }

  claim if @river is some(river) and succeeds {
    only_fills_pots(old @land, @land)
      and river.fills_in_order(old @land, @land)
      and river.lists_its_pots(old @land, @land)
      and @land.full_pots() + river.drops_to_sea == old @land.full_pots() + old @hand.sum()
  }

  // It fills no more pots than there were drops, and saves no skipped town.
  claim old @land.full_pots() <= @land.full_pots() <= old @land.full_pots() + old @hand.sum()
  claim every spot: Spot { @land.fate(spot) == old @land.fate(spot) }

  if @is_over() { fail Refusal.season_over }
  if not @reaches_mountains() { fail Refusal.out_of_reach }
  @days_left -= 1
  @has_arrived = true
  if @terms.has_river {
    @river = run_down(edit @land, @hand.sum())
    @hand.clear()
  }
}

// The tiles in reach whose ink still has something to tell.
fn Season.fog_targets(self) -> List<Spot> {
  claim every spot: Spot {
    result.has(spot)
      == (@is_within_reach(spot)
        and @land.tiles.get(spot) is some(target)
        and target.water == 0
        and target.dampness is not :two(_, _))
  }

  proof all_spots_are_in_order()
  all_spots.filter(spot => {
    tile = @land.tiles.get(spot) else return false
    not tile.is_rained_on() and tile.bleeds().size < 2 and @reaches(spot)
  })
}

// A wind that would change nothing is refused, so that a slip can't throw it away.
pub fn Season.would_waste(self, wind: Wind) -> Bool {
  match wind {
    :fog => @fog_targets().is_empty()
    :gale => @is_gale_blowing
    :breeze => @hand.all(card => card == strongest)
  }
}

pub fn Season.blow(edit self, wind: Wind) {
  claim succeeds == old (not @is_over() and @winds.has(wind) and not @would_waste(wind))
  claim if fails { identical(self, old self) }

  // It costs that one wind, and nothing else.
  claim if succeeds { is_permutation(@winds + [wind], old @winds) }
  claim @days_left == old @days_left and @hand.size == old @hand.size
  claim every spot: Spot { @well_at(spot) == old @well_at(spot) }
  claim @land.keeps_tiles_of(old @land)
  claim @has_arrived == old @has_arrived

  // A gale or a breeze is never spent for nothing.
  claim if succeeds and wind != :fog {
    @hand != old @hand or @is_gale_blowing != old @is_gale_blowing
  }

  // Each wind does its own job, and none of the others'.
  claim if succeeds { @is_gale_blowing == (old @is_gale_blowing or wind == :gale) }
  claim if succeeds {
    every at, card in old @hand {
      @hand[at] == if wind == :breeze { min(9, card + 1) } else { card }
    }
  }

  claim if succeeds {
    every spot, tile in old @land.tiles {
      is_in_fog = wind == :fog and tile.water == 0 and (old self).is_within_reach(spot)
      @land.tiles.get(spot) == if is_in_fog { tile.dampened(:south_west) } else { tile }
    }
  }

  if @is_over() { fail Refusal.season_over }
  place = @winds.find(wind) else fail Refusal.not_held
  if @would_waste(wind) { fail Refusal.wasted_wind }
  _ = @winds.remove(place)
  match wind {
    :fog => @land.dampen_all(@fog_targets(), :south_west)
    :gale => @is_gale_blowing = true
    :breeze => @hand = @hand.map(card => Card(min(strongest, card + 1)))
  }
}
