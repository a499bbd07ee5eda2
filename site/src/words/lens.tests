import random

import ../games { after_rains, autoplayed_to, last_1_by_a_well, year_2 }
import ../rules/diary { Diary }
import ../rules/game { Game, Move }
import ../rules/grid { all_spots }
import ../rules/ink { Kind }
import ../rules/peek
import ../rules/tile { Sketch, Tile }
import ../rules/winds { Wind }

// A drawing of a lake, with this many wet edges.
fn lake(kind: Kind, wet_edges: Int, water: Size) -> Sight {
  var tile = Tile { sketch: Sketch { kind, drawing: :lake }, water }
  for _ in 0..wet_edges { tile.dampen(:west) }
  tile.bare_sight()
}

fn verdict_on_lake(kind: Kind, wet_edges: Int, water: Size) -> Text {
  verdict(lake(kind, wet_edges, water))
}

test verdict_on_lake {
  :salt, 0, 0  => "The ink is dry. Rain beside it to wet an edge."
  :lake, 1, 0  => "It bleeds violet, so it may be real. A second wet edge will tell."
  :dunes, 1, 0 => "It bleeds violet, so it may be real. A second wet edge will tell."
  :lake, 2, 0  => "It bleeds violet and blue. This lake is real."
  :dunes, 2, 0 => "A mirage. No real lake bleeds violet and yellow."
  :lake, 0, 1  => "A real lake."
  :salt, 0, 1  => "A mirage, over nothing but salt pan."
}

test "what the lens forecasts for real land is what playing the card there does" {
  set_time_limit(120s)
  var winds_earned = Set<Wind>()
  for seed in 0..10 {
    season = autoplayed_to(1, 4, from: Diary(u32(seed))).replay().season
    for spot, tile in peek.tiles(season) {
      if not tile.sketch.kind.is_real or season.refusal_at(spot) is not none { continue }
      for place, card in season.hand {
        said = forecast(season, spot, season.sight_at(spot) else continue, card)
        var after = copy season
        after.rain(place, spot)
        has_risen = after.hand.size == season.hand.size
        expect said.ends_with(if has_risen { " {after.hand[place]}." } else { " be used up." })

        kept = peek.tiles(after)[spot].water - tile.water
        if after.winds.get(season.winds.size) is some(earned) {
          expect said.contains("fill every pot, earn a {earned.label.lower_ascii()} ")
          winds_earned.add(earned)
        } else if tile.sketch.kind == :town and tile.water < 3 {
          expect said.contains("fill {kept} pot")
        } else {
          expect not said.contains("fill")
        }
      }
    }
  }

  expect winds_earned.size == 3
}

test "a forecast warns just when a lone 1 can be played with no well to use, and that always loses the year" {
  set_time_limit(120s)
  var rng = random.new(1), warnings = List<Text>()
  for seed in 0..10 {
    var game = Game(:drought, u32(seed))
    while not game.is_over() {
      if game.season.is_over() { game.play(:next_year) }
      season = copy game.season
      place = rng.below(season.hand.size)
      open = all_spots.filter(spot => season.refusal_at(spot) is none)
      for spot in all_spots {
        said = forecast(season, spot, season.sight_at(spot) else continue, season.hand[place])
        is_warned = said.ends_with(". That's your last rain, so the year would go to the Dry.")
        has_well = season.terms.wells.has(spot) and peek.tiles(season)[spot].water == 0
        expect is_warned == (season.hand.sum() == 1 and open.has(spot) and not has_well)
        if not is_warned { continue }

        var after = copy season
        after.rain(place, spot)
        expect after.is_over() and after.ending() != :arrived
        warnings.push(said)
      }

      game.play(:rain(place, open[rng.below(open.size)]))
    }
  }

  for words in ["gone for good", "If it's real", "fill 1 pot", "fill every pot"] {
    expect warnings.any(said => said.contains(words))
  }
}

test "a forecast promises what a well gives, and only where rain would use one" {
  var endings = Set<Text>()
  for moves in ["7B1", "7B1 2B2", "7B1 2B2 5B3", last_1_by_a_well] {
    season = after_rains(moves, from: year_2()).replay().season
    for spot in all_spots {
      for place, card in season.hand {
        said = forecast(season, spot, season.sight_at(spot) else continue, card)
        var after = copy season
        _ = after.rain(place, spot) catch _ {}
        if after == season or after.days_left < season.days_left {
          expect not said.contains("well")
          continue
        }

        kept = peek.tiles(after)[spot].water
        given = after.hand.sum() + kept - season.hand.sum()
        ending = ". Its well would give you the day{if given > 0 { " and a {given}" } else { "" }}."
        expect said.ends_with(ending)
        endings.add(ending)
      }
    }
  }

  expect endings.size == 2
}

// Makes a card last, so that the days run out before the rain does.
fn dawdle(season: Season, edit rng: random.Rng) -> Move {
  if season.is_over() { return :next_year }
  open = all_spots.filter(spot => season.refusal_at(spot) is none)
  safe = open.filter(spot => {
    sight = season.sight_at(spot) else return false
    sight.possibilities() == [:lake] or (sight.possibilities() == [:town] and sight.water < 3)
  })

  choices = if safe.is_empty() { open } else { safe }
  :rain(rng.below(season.hand.size), choices[rng.below(choices.size)])
}

test "a forecast gives one warning just when rain would spend the last day or a lone 1" {
  set_time_limit(120s)
  var rng = random.new(1), met = Set<(Text, Bool)>()
  for seed in 0..20 {
    var game = Game(if seed % 5 == 0 { :original } else { :drought }, u32(seed))
    while not game.is_over() {
      season = copy game.season
      game.play(dawdle(season, edit rng))
      if season.is_over() or season.days_left > 2 { continue }

      place = rng.below(season.hand.size)
      for spot, tile in peek.tiles(season) {
        said = forecast(season, spot, season.sight_at(spot) else continue, season.hand[place])
        var after = copy season
        _ = after.rain(place, spot) catch _ {}
        is_lost = after.days_left == 0 or (after.is_over() and season.hand == [1])
        lack = if not is_lost { "" } else if season.hand == [1] { "rain" } else { "day" }
        expect said.split_text("the Dry").list().size == if is_lost { 2 } else { 1 }
        expect said.ends_with(". That's your last {lack}, so the year would go to the Dry.")
          == is_lost
        if season.days_left == 1 and after != season { met.add((lack, tile.sketch.kind.is_real)) }
      }
    }
  }

  // Last days were met with a well, and with a lone 1 or more rain, on real land and on mirages.
  expect met.size == 5
}
