// The proofs that nothing leaks: a mirage to the player, or the player's hand and wells to the Dry.
part of season

// Until rain or the year's end reveals a tile, it shows just its drawing, its wet edges and what
// last year's end said of it. So a mirage looks the same as real land that shares those.
pub proof fn sight_tells_nothing_new(season: Season, other: Season, spot: Spot) {
  require not season.is_over() and not other.is_over()
  require season.land.last_year.get(spot) == other.land.last_year.get(spot)
  require season.terms.wells.has(spot) == other.terms.wells.has(spot)
  claim if season.land.tiles.get(spot) is some(tile) and other.land.tiles.get(spot) is some(twin) {
    if tile.water == 0
        and twin.water == 0
        and tile.sketch.drawing == twin.sketch.drawing
        and tile.bleeds() == twin.bleeds() {
      season.sight_at(spot) == other.sight_at(spot)
    }
  }
}

// Being refused is free, so it mustn't tell two maps apart if they look the same.
pub proof fn refusals_tell_nothing(season: Season, other: Season, spot: Spot) {
  require season.is_over() == other.is_over() and season.is_gale_blowing == other.is_gale_blowing
  require every seen: Spot { season.sight_at(seen) == other.sight_at(seen) }
  claim season.refusal_at(spot) == other.refusal_at(spot)
  claim season.reaches_mountains() == other.reaches_mountains()

  prove every seen: Spot { season.land.holds_rain(seen) == other.land.holds_rain(seen) }
}

// All that the Dry may know, which includes the map and the Dry itself.
internal fn Season.without_hand(self) -> Season { Season { ..self, hand: [], winds: [] } }

// Playing the same card on the same spot comes to the same thing, whatever else is being held, and
// wherever the card is among the rest. So two seasons that differ only in that still do afterward,
// and this applies to their next move too.
pub proof fn dry_cannot_see_hand(
  season: Season,
  hand: List<Card>,
  winds: List<Wind>,
  place: Size,
  other_place: Size,
  spot: Spot,
) {
  require place < season.hand.size and hand.get(other_place) == season.hand[place]
  claim if after_rain(season, place, spot) returns one
      and after_rain(Season { ..season, hand, winds }, other_place, spot) returns other {
    identical(one?.without_hand(), other?.without_hand())
  }
}

// The same goes for a wind that both can play.
pub proof fn wind_does_not_show_hand(
  season: Season,
  hand: List<Card>,
  winds: List<Wind>,
  wind: Wind,
) {
  claim if after_wind(season, wind) is some(one)
      and after_wind(Season { ..season, hand, winds }, wind) is some(other) {
    identical(one.without_hand(), other.without_hand())
  }
}

// Rain leads to the same map with wells as without them.
pub proof fn dry_ignores_wells(season: Season, place: Size, spot: Spot) {
  claim if after_rain(season, place, spot) returns one
      and after_rain(
        Season { ..season, terms: Terms { ..season.terms, wells: [] } },
        place,
        spot,
      ) returns other {
    identical(one?.land, other?.land)
  }
}

pub proof fn opening_does_not_show_hand(land: Land, dry: Dry, one: List<Card>, other: List<Card>) {
  claim identical(Season(land, dry, one).without_hand(), Season(land, dry, other).without_hand())
}

// Each move as a plain function, which gives none if it's refused. Claims compare seasons by these.
internal fn after_rain(take season: Season, place: Size, spot: Spot) -> Season? {
  season.rain(place, spot) catch _ { return none }
  season
}

internal fn after_wind(take season: Season, wind: Wind) -> Season? {
  season.blow(wind) catch _ { return none }
  season
}

internal fn after_mountains(take season: Season) -> Season? {
  season.rain_on_mountains() catch _ { return none }
  season
}
