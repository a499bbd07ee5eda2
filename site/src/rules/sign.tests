import random { Rng }

import ../games { after_rains, one_row_short, out_of_days, too_far, way_north, year_2 }
import ./diary { Diary }
import ./drought { Edition }
import ./game { Game, Move }
import ./players { choose_move }

fn figure(diary: Diary) -> Int? { rains_away(diary.replay().season) }
fn in_year_1(moves: Str) -> Int? { figure(after_rains(moves)) }

expect figure(Diary(1)) == 10

test in_year_1 {
  "3A1"                             => 10
  "3A1 5A2"                         => 10
  "3A1 2B1 1B2 5C3"                 => 8
  "3A1 2B1 1B2 5C3 3B3 1C2 6D3"     => 7
  "3A1 2B1 1B2 5C3 3B3 1C2 6D3 3D4" => 6
  too_far                           => 7
  one_row_short                     => 2
  way_north                         => none
  out_of_days                       => none
}

test "a gale counts only while it blows" {
  holding = after_rains("7B1 5B2", from: year_2())
  blowing = holding.with_move(:blow(:gale))
  expect holding.replay().season.winds.has(:gale)
  expect [year_2(), after_rains("7B1", from: year_2()), holding].map(figure) == [10, 9, 8]
  expect [blowing, after_rains("4C4", from: blowing)].map(figure) == [7, 8]
}

test "a win's rains are counted with the one on the mountains, unless a gale was played" {
  (start, moves) = (Diary(1).replay().season, after_rains(way_north).moves)
  expect rains_to_win(start, [Move.mountains] + moves + [:mountains]) == 16
  expect rains_to_win(start, moves) is none
  expect rains_to_win(start, [Move.blow(:gale)] + moves + [:mountains]) is none
}

// A slow sign. It counts the tiles still to be watered on the cheapest way to the last row drawn,
// each row that isn't drawn, and the mountains. Each tile's cost is lowered until none can be.
fn slow_count(season: Season, is_mirage: fn(Spot) -> Bool) -> Int {
  ground = all_spots.filter(spot => season.sight_at(spot) is not none and not is_mirage(spot))
  var costs = Map<Spot, Int>(), has_changed = true
  while has_changed {
    has_changed = false
    for spot in ground {
      var ways = costs.filter((from, _) => from.touches(spot)).values()
      if season.refusal_at(spot) is none { ways.push(0) }
      cost = (ways.min() else continue) + (if season.land.tiles[spot].water > 0 { 0 } else { 1 })
      if costs.get(spot) != cost { has_changed = true }
      costs[spot] = cost
    }
  }

  rows_drawn = season.land.route.size
  to_edge = costs.filter((spot, _) => spot.row == rows_drawn - 1).values().min()
  (to_edge else panic("no way north")) + (9 - rows_drawn) + 1
}

fn is_exposed(season: Season, spot: Spot) -> Bool {
  season.sight_at(spot)?.possibilities().all(kind => not kind.is_real) == true
}

// Mostly heads north, but strays and plays its winds too.
fn wander(season: Season, edit rng: Rng) -> Move {
  if season.is_over() or rng.chance(0.6) { return choose_move(season) }
  winds = season.winds.filter(wind => not season.would_waste(wind))
  if rng.chance(0.6) and rng.choice(winds) is some(wind) { return :blow(wind) }
  spot = rng.choice(all_spots.filter(spot => season.refusal_at(spot) is none))
  :rain(rng.below(season.hand.size), spot else panic("nowhere to rain"))
}

test "the figure is that of a slow count, round just the mirages that are exposed" {
  set_time_limit(120s)
  edition = each(Edition.original, :drought)
  var rng = random.new(1), gales = 0, detours = 0, secrets = 0
  for seed in 0..60 {
    var game = Game(edition, u32(seed))
    while not game.is_over() {
      game.play(wander(game.season, edit rng))
      season = game.season
      if season.is_over() or season.reaches_mountains() {
        expect rains_away(season) is none
        continue
      }

      rains = slow_count(season, spot => is_exposed(season, spot))
      expect rains_away(season) == rains
      if season.is_gale_blowing { gales += 1 }
      if rains > slow_count(season, _ => false) { detours += 1 }
      if rains < slow_count(season, spot => not season.land.tiles[spot].sketch.kind.is_real) {
        secrets += 1
      }
    }
  }

  // The games must include the cases that matter.
  expect gales > 5 and detours > 5 and secrets > 5
}
