// What `Season.rain` claims, in the same order. Each compares the season before a rain with the
// season after it.
part of season

// No rain changes the year's terms, a laid tile or the route, or wins the year.
spec fn keeps_what_is_settled(before: Season, after: Season) -> Bool {
  after.terms == before.terms
    and after.land.keeps_tiles_of(before.land)
    and after.has_arrived == before.has_arrived
    and every row, step in before.land.route { after.land.route.get(row) == step }
}

// Only the card that was played changes, and what's really on the tile decides how.
spec fn changes_just_that_card(before: Season, after: Season, place: Size, spot: Spot) -> Bool {
  card = before.hand.get(place) else return false
  target = before.land.tiles.get(spot) else return false
  (earlier, later) = (before.hand[..place], before.hand[place + 1..])
  drawn = cards_from_well(before, place, spot)
  match risen(card, target.sketch.kind) {
    some(weaker) => after.hand == earlier + [weaker] + later + drawn
    none => after.hand == earlier + later + drawn
  }
}

// Someone who waits until the ink says that a tile is real never loses a card to it.
spec fn spares_card_on_sure_land(before: Season, after: Season, place: Size, spot: Spot) -> Bool {
  card = before.hand.get(place) else return false
  sight = before.land.tiles.get(spot)?.bare_sight() else return false
  is_sure = sight.bleeds.size == 2 and sight.could_be(real_kind(sight.drawing))
  card == 1
    or not is_sure
    or after.hand.size == before.hand.size + cards_from_well(before, place, spot).size
}

// Nobody can rain for free, and every drop that leaves the hand stays on the tile.
spec fn leaves_its_drops_on_tile(before: Season, after: Season, place: Size, spot: Spot) -> Bool {
  target = before.land.tiles.get(spot) else return false
  now = after.land.tiles.get(spot) else return false
  spent = before.hand.sum() + cards_from_well(before, place, spot).sum() - after.hand.sum()
  spent > 0 and now.water == target.water + spent
}

// Rain is credited to the tile that it was played on, and to no other. The monsoon gains ground
// only there, and only if that's real.
spec fn waters_just_that_tile(before: Season, after: Season, spot: Spot) -> Bool {
  target = before.land.tiles.get(spot) else return false
  is_credited = every other, earlier in before.land.tiles {
    after.land.tiles.get(other)?.is_rained_on() == (earlier.is_rained_on() or other == spot)
  }

  is_credited and every other: Spot {
    after.land.holds_rain(other)
      == (before.land.holds_rain(other) or (other == spot and target.sketch.kind.is_real))
  }
}

// Rain on a mirage brings nothing into reach, least of all the mountains.
spec fn gains_nothing_by_mirage(before: Season, after: Season, spot: Spot) -> Bool {
  if before.land.tiles.get(spot)?.sketch.kind.is_real == true { return true }
  (before.reaches_mountains() or not after.reaches_mountains()) and every other: Spot {
    before.is_within_reach(other) or not after.is_within_reach(other)
  }
}

// Each neighbor gets one more wet edge, up to two, and no other tile gets any.
spec fn wets_just_its_neighbors(before: Season, after: Season, spot: Spot) -> Bool {
  every other, earlier in before.land.tiles {
    wet_edges = earlier.bleeds().size + if other.touches(spot) { 1 } else { 0 }
    after.land.tiles.get(other) is some(now) and now.bleeds().size == min(2, wet_edges)
  }
}

// Rain takes a day, unless it uses a well, which then has nothing more to give. A well never makes
// a seventh card.
spec fn takes_day_or_well(before: Season, after: Season, spot: Spot) -> Bool {
  after.days_left == before.days_left - (if uses_well(before, spot) { 0 } else { 1 })
    and after.well_at(spot) != :full
    and after.hand.size <= max(6, before.hand.size)
}

spec fn uses_well(before: Season, spot: Spot) -> Bool {
  before.terms.wells.has(spot) and before.land.tiles.get(spot)?.water == 0
}

// A well adds a 4 if there's room, as there is when a 1 is used up from a full hand.
spec fn cards_from_well(before: Season, place: Size, spot: Spot) -> List<Card> {
  has_room = before.hand.size < 6 or (before.hand.size == 6 and before.hand.get(place) == 1)
  if uses_well(before, spot) and has_room { [4] } else { [] }
}

// A gale lasts for one rain. Only a real town sends a wind, and only as its third pot fills.
spec fn ends_gale_and_earns_wind(before: Season, after: Season, spot: Spot) -> Bool {
  target = before.land.tiles.get(spot) else return false
  now = after.land.tiles.get(spot) else return false
  if after.is_gale_blowing { return false }
  if target.sketch.kind == :town and target.water < 3 and now.water >= 3 {
    after.winds == before.winds + [wind_sent_from(spot)]
  } else {
    after.winds == before.winds
  }
}
