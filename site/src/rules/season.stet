// One year's monsoon, from the sea to the mountains.
import ./cards { Card, drops_kept, risen }
import ./dry { Dry }
import ./grid { Spot, all_spots, column_count, row_count }
import ./land { Land }

pub const days_in_season = 18

pub type Days = Int where 0 <= it <= days_in_season
pub type Ending = arrived | out_of_days | out_of_rain
pub type Refusal = season_over | no_such_card | out_of_reach | dissolved

pub type Season {
  pub readonly land: Land,
  pub readonly dry: Dry,
  pub readonly hand: List<Card>,
  pub readonly days_left: Days = days_in_season,
  has_arrived: Bool = false,
}

// Spray from the sea wets both southern edges of the coast, so the first step is never a guess.
pub fn Season.new(take land: Land, dry: Dry, take hand: List<Card>) -> Season {
  dry.draw_ahead(edit land)
  for column in 0..column_count {
    land.dampen(Spot { row: 0, column }, :south_west)
    land.dampen(Spot { row: 0, column }, :south_east)
  }

  Season { land, dry, hand }
}

pub fn Season.ending(self) -> Ending? {
  if @has_arrived { return :arrived }
  if @days_left == 0 { return :out_of_days }
  if @hand.is_empty() { return :out_of_rain }
  none
}

pub fn Season.is_over(self) -> Bool { @ending() is not none }

// Rain can fall on the coast, on watered land, and next to watered land.
fn Season.reaches(self, spot: Spot) -> Bool {
  spot.row == 0 or all_spots.any(from => from.steps_to(spot) <= 1 and @land.is_watered(from))
}

pub fn Season.reaches_mountains(self) -> Bool {
  all_spots.any(from => from.row + 1 >= row_count and @land.is_watered(from))
}

// Why rain can't fall on this spot now, or none if it can.
pub fn Season.refusal_at(self, spot: Spot) -> Refusal? {
  if @is_over() { return :season_over }
  tile = @land.tiles.get(spot) else return :out_of_reach
  if tile.is_rained_on() and not tile.is_watered() { return :dissolved }
  if @reaches(spot) { none } else { :out_of_reach }
}

// Plays the card that's at this place in the hand.
pub fn Season.rain(edit self, place: Size, spot: Spot) {
  claim succeeds == (old @refusal_at(spot) is none and place < old @hand.size)
  claim if fails { identical(self, old self) } else { @days_left == old @days_left - 1 }
  claim @land.keeps_tiles_of(old @land)

  // Only the card that was played changes, and what's really on the tile decides how.
  claim if succeeds and old @land.tiles.get(spot) is some(target) {
    (earlier, later) = ((old @hand)[..place], (old @hand)[place + 1..])
    match risen((old @hand)[place], target.sketch.kind) {
      some(weaker) => @hand == earlier + [weaker] + later
      none => @hand == earlier + later
    }
  }

  // Nobody can rain for free.
  claim if succeeds { @hand.sum() < old @hand.sum() }

  if @refusal_at(spot) is some(refusal) { fail refusal }
  card = @hand.get(place) else fail Refusal.no_such_card
  kind = @land.tiles.get(spot)?.sketch.kind else fail Refusal.out_of_reach
  match risen(card, kind) {
    some(weaker) => @hand[place] = weaker
    none => _ = @hand.remove(place)
  }

  @days_left -= 1
  @land.pour(spot, drops_kept(card, kind))
  @dry.draw_ahead(edit @land)
}

// Any card will do for the last step, which takes a day like the others.
pub fn Season.rain_on_mountains(edit self) {
  claim succeeds == (not old @is_over() and old @reaches_mountains())
  claim if fails { identical(self, old self) } else { @ending() == :arrived }
  claim identical(@land, old @land)

  if @is_over() { fail Refusal.season_over }
  if not @reaches_mountains() { fail Refusal.out_of_reach }
  @days_left -= 1
  @has_arrived = true
}
