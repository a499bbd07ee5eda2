// A whole game is five years on one continent, and goes to whoever wins most of them.
import json { Json }
import random

import ./cards { Card, deal, pots_in_town, sure_plays }
import ./drought { Edition }
import ./dry { Cunning, Dry }
import ./grid { Spot, all_spots, all_spots_are_in_order, row_count }
import ./land { Land }
import ./season { Refusal, Season, Terms, after_mountains, after_rain, after_wind }
import ./tile { Fate }
import ./winds { Wind }

pub const year_count = 5

pub type Year = Int where 1 <= it <= year_count
pub type Move = rain(place: Size, spot: Spot) | mountains | blow(Wind) | next_year
pub Move is Json

pub data Harvest { has_arrived: Bool, pots: Int }

pub type Game {
  pub readonly edition: Edition,
  pub readonly seed: u32,
  pub readonly year: Year,
  pub readonly season: Season,
  earlier: List<Harvest> = [],
}
  // Nothing that's dealt or played leaves a trace in the Dry, so it has only the map to go on.
  claim @season.dry == dry_of_year(@seed, @year)
  // The Dry learns one trick each year.
  claim Int(@season.dry.cunning) == @year - 1
  claim @earlier.size == @year - 1
  claim @season.terms.days
    == if @edition == :drought { [16, 14, 13, 12, 12][@year - 1] } else { 16 }
  claim @season.terms.has_river == (@edition == :drought)
  claim @edition == :drought or @season.terms.wells.is_empty()
  claim @season.hand.size <= 6

// The hand and the Dry draw from separate streams, so neither follows from the other.
fn dry_of_year(seed: u32, year: Year) -> Dry {
  var rng = random.stream(seed, 2 * year + 1)
  Dry { seed: rng.below(Int.max_value()), cunning: Cunning.all[year - 1] }
}

fn full_hand(seed: u32, year: Year) -> List<Card> {
  var rng = random.stream(seed, 2 * year)
  deal(edit rng)
}

fn begin_season(edition: Edition, seed: u32, year: Year, land: Land, wells: List<Spot>) -> Season {
  proved require every spot in wells { land.last_year.get(spot) == :watered }
  claim result.terms.wells == wells
  claim identical(result.land.last_year, land.last_year)
  claim result.dry == dry_of_year(seed, year)
  claim result.days_left == result.terms.days

  // The drought takes a drop more from each card every year, but leaves it two.
  claim result.hand.size == full_hand(seed, year).size
  claim every at, card in full_hand(seed, year) {
    result.hand[at]
      == if edition == :drought { max(2, card - [0, 1, 2, 3, 4][year - 1]) } else { card }
  }

  // The Dry opens the year just as it would against an empty hand, and with no drought.
  claim identical(result.land, Season(land, dry_of_year(seed, year), []).land)
  claim identical(
    result.without_hand(),
    Season(land, dry_of_year(seed, year), [], terms: result.terms).without_hand(),
  )

  hand = full_hand(seed, year).map(card => edition.weaken(card, year))
  terms = Terms { days: edition.days_in(year), has_river: edition == :drought, wells }
  Season(land, dry_of_year(seed, year), hand, terms: terms)
}

pub fn Game.new(edition: Edition, seed: u32) -> Game {
  claim result.season.land.last_year.size == 0 and result.season.terms.wells.is_empty()

  Game { edition, seed, year: 1, season: begin_season(edition, seed, 1, Land(), []) }
}

spec fn has_full_pots(land: Land, spot: Spot) -> Bool {
  land.tiles.get(spot) is some(tile) and tile.sketch.kind == :town and tile.water >= 3
}

pub fn Game.play(edit self, move: Move) {
  claim if fails { identical(self, old self) }
  claim @seed == old @seed and @edition == old @edition
  claim if move != :next_year { @season.land.keeps_tiles_of(old @season.land) }
  claim if move != :next_year {
    identical(@season.land.last_year, old @season.land.last_year)
  }

  // A year goes into the score once, when it's over, and is never changed there.
  claim if succeeds and move == :next_year {
    old @season.is_over() and @earlier == old @earlier + [old @harvest()]
  } else {
    @earlier == old @earlier
  }

  // What the ink has shown stays on the map for the rest of the year.
  claim if move != :next_year {
    every spot, tile in old @season.land.tiles {
      every bleed in tile.bleeds() { @season.land.tiles.get(spot)?.bleeds().has(bleed) == true }
    }
  }

  // A real town is remembered as skipped if it had no rain, and is never lost if it had any.
  claim if succeeds and move == :next_year {
    every spot, tile in old @season.land.tiles {
      if tile.sketch.kind == :town {
        @season.land.last_year.get(spot) == if tile.water > 0 { Fate.watered } else { Fate.skipped }
      }
    }
  }

  // Nothing else that was laid is remembered, so rain on a false town doesn't make it real. A town
  // of last year's that the map never reached counts as skipped.
  claim if succeeds and move == :next_year {
    every spot: Spot {
      fate = @season.land.last_year.get(spot)
      match old @season.land.tiles.get(spot) {
        some(tile) => tile.sketch.kind == :town or fate is none
        none => if old @season.land.last_year.has(spot) { fate == :skipped } else { fate is none }
      }
    }
  }

  // A well stands just where a real town ended last year full, and once used it stays so.
  claim if succeeds and move == :next_year {
    every spot: Spot {
      @season.terms.wells.has(spot)
        == (@edition == :drought and has_full_pots(old @season.land, spot))
    }
  } else {
    @season.terms == old @season.terms
  }

  claim if move != :next_year {
    every spot: Spot {
      old @season.sight_at(spot)?.well != :used or @season.sight_at(spot)?.well == :used
    }
  }

  // The game adds nothing to a move, and refuses none that the season allows. So all that's proved
  // of a season, such as what it keeps from the Dry, holds here too.
  claim {
    played = if succeeds { some(@season) } else { none }
    match move {
      :rain(place, spot) => identical(played, after_rain(old @season, place, spot))
      :blow(wind) => identical(played, after_wind(old @season, wind))
      :mountains => identical(played, after_mountains(old @season))
      :next_year => succeeds == old (@season.is_over() and @year < 5)
    }
  }

  claim if succeeds and move == :next_year {
    identical(
      @season,
      begin_season(@edition, @seed, @year, old @season.land.next_year(), old @new_wells()),
    )
  }

  match move {
    :rain(place, spot) => @season.rain(place, spot)
    :mountains => @season.rain_on_mountains()
    :blow(wind) => @season.blow(wind)
    :next_year => @turn_year()
  }
}

fn Game.turn_year(edit self) {
  claim succeeds == (old @season.is_over() and old @year < year_count)
  claim if succeeds {
    identical(
      @season,
      begin_season(@edition, @seed, @year, old @season.land.next_year(), old @new_wells()),
    )
  }

  claim if succeeds {
    every spot: Spot {
      @season.land.last_year.get(spot) == old @season.land.fate(spot)
    }
  }

  claim if succeeds { @season.terms.wells == old @new_wells() }

  if not @season.is_over() { fail Refusal.season_not_over }
  year = Year.of(@year + 1) else fail Refusal.season_over
  wells = @new_wells()
  @earlier.push(@harvest())
  @year = year
  @season = begin_season(@edition, @seed, year, @season.land.next_year(), wells)
}

// This year's, so far.
pub fn Game.harvest(self) -> Harvest {
  claim result.has_arrived == (@season.ending() == :arrived)

  // Only real towns score, with up to three pots each.
  claim result.pots == @season.land.tiles.values().sum(tile => {
    if tile.sketch.kind == :town { min(tile.water, 3) } else { 0 }
  })

  towns = @season.land.tiles.values().filter(tile => tile.sketch.kind == :town)
  pots = towns.sum(town => min(town.water, pots_in_town))
  Harvest { has_arrived: @season.ending() == :arrived, pots }
}

pub fn Game.finished_years(self) -> List<Harvest> {
  if @season.is_over() { @earlier + [@harvest()] } else { @earlier }
}

pub fn Game.pots_filled(self) -> Int { @earlier.sum(year => year.pots) + @harvest().pots }
pub fn Game.years_won(self) -> Int { @finished_years().count(year => year.has_arrived) }
pub fn Game.is_over(self) -> Bool { @year == year_count and @season.is_over() }

// This is empty until the year is over, since it tells the real towns from the false ones.
pub fn Game.towns(self, fate: Fate) -> List<Spot> {
  claim @season.is_over() or result.is_empty()

  // The year's end lists just the towns that next year remembers, so their fates are no secret.
  claim if @season.is_over() {
    every spot: Spot {
      result.has(spot) == (@season.land.next_year().last_year.get(spot) == fate)
    }
  }

  if not @season.is_over() { return [] }
  all_spots.filter(spot => @season.land.fate(spot) == fate)
}

// The towns that will have wells next year. Like `towns`, this is empty until the year is over.
pub fn Game.new_wells(self) -> List<Spot> {
  claim every spot: Spot {
    result.has(spot)
      == (@edition == :drought and @season.is_over() and has_full_pots(@season.land, spot))
  }

  if @edition == :original or not @season.is_over() { return [] }
  proof all_spots_are_in_order()
  all_spots.filter(spot => @season.land.is_full_town(spot))
}

// Every year can be won, whatever became of last year's towns, with wells or none. Someone who knew
// the route would find each step drawn and in reach, and have enough rain and days.
pub fn route_wins_year(
  edition: Edition,
  seed: u32,
  year: Year,
  land: Land,
  wells: List<Spot>,
) -> Bool {
  proved require every spot in wells { land.last_year.get(spot) == :watered }
  claim succeeds and result

  var season = begin_season(edition, seed, year, land, wells)
  for row in 0..row_count {
    invariant not season.is_over() and season.days_left > row_count - row
    invariant season.hand.sum(sure_plays) > row_count - row
    invariant row == 0
      or (season.land.route.get(row - 1) is some(last) and season.land.holds_rain(last))

    season.rain(0, season.land.route.get(row) else return false)
  }

  season.rain_on_mountains()
  season.ending() == :arrived
}
