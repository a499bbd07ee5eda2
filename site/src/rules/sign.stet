// How far away the mountains are, for the sign that stands on them. It goes by what the player can
// see, since a figure that went round a hidden mirage would give it away.
import ./grid { Spot, all_spots, row_count }
import ./ink { real_kind }
import ./season { Season }

// A tile that isn't drawn yet may be real too.
fn may_be_real(season: Season, spot: Spot) -> Bool {
  sight = season.sight_at(spot) else return true
  sight.could_be(real_kind(sight.drawing))
}

// The rains on the shortest way north, with one for the mountains. This is none once they're in
// reach, or the year is over.
pub fn rains_away(season: Season) -> Int? {
  if season.is_over() or season.reaches_mountains() { return none }
  open = all_spots.filter(spot => may_be_real(season, spot))

  // The first rain reaches past all the land that's watered, so each later step costs one more.
  var reached = open.filter(spot => season.refusal_at(spot) is none)
  for rains in 1..=row_count {
    if reached.any(spot => spot.row == row_count - 1) { return rains + 1 }
    reached = open.filter(spot => reached.any(from => from.steps_to(spot) <= 1))
  }

  panic("the Dry always leaves a real route north")
}
