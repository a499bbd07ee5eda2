import random

import ../games { after_rains, last_1_by_a_well, out_of_days, thirsty_way_north, year_2 }
import ../words/labels
import ./diary { Diary }
import ./drought { Edition }
import ./game { Game, Move }
import ./grid { Spot, all_spots }
import ./players { choose_move }

const b2 = Spot { row: 1, column: 1 }

fn wells(diary: Diary) -> Text {
  diary.replay().season.terms.wells.map(labels.reference).join(" ")
}

fn hand_and_days(diary: Diary) -> Text {
  season = diary.replay().season
  "{season.hand.map(card => "{card}").join(" ")}, {season.days_left}"
}

fn in_year_2(moves: Str) -> Text { hand_and_days(after_rains(moves, from: year_2())) }

test in_year_2 {
  "7B1"                     => "2 4 5 6 3, 13"
  "7B1 2B2"                 => "1 4 5 6 3 4, 13"
  "7B1 2B2 5B3"             => "1 4 2 6 3 4, 13"
  "7B1 2B2 5B3 1B2"         => "4 2 6 3 4, 12"
  // The 1 is used up, so the 4 is a sixth card and not a seventh.
  "7B1 2B2 1B3"             => "4 5 6 3 4 4, 13"
  last_1_by_a_well          => "1, 6"
  last_1_by_a_well + " 1B2" => "4, 6"
}

test "the towns that ended a year full have wells, whether rain or the river filled them" {
  expect wells(year_2()) == "B2 B3 D3 D4"
  won = after_rains(thirsty_way_north)
  expect wells(won.with_move(:mountains).with_move(:next_year)) == "B3 D4"
}

test "a lost year digs wells too, and a town that wasn't full has none" {
  next = after_rains(out_of_days).with_move(:next_year)
  expect wells(next) == "D3"
  expect hand_and_days(after_rains("7B1 2B2", from: next)) == "1 4 5 6 3, 12"
}

test "a well is lost unless its pots are filled again" {
  year_3 = after_rains(last_1_by_a_well + " 1B2 4A1 2A1 1A1", from: year_2()).with_move(:next_year)
  expect wells(year_3) == "B1" and hand_and_days(year_3) == "2 3 3 4 7, 13"
  refilled =
    after_rains("7B1 6B2 3B1 1B1 2A1 1A1 4A1 2A1 1A1 5A1 3A1 2A1 1A1 3A1 2A1", from: year_2())
  expect wells(refilled.with_move(:next_year)) == "B1 B2"
}

test "a well gives on the last day, and its town's next rain ends the year" {
  last_day = after_rains("7D1 6D1 6D1 5D1 5D1 5D1 4D1 4D1 4D1 4D1 3D1 3D1 3B1", from: year_2())
  expect hand_and_days(last_day) == "2 2 2 1 3, 1"
  expect hand_and_days(after_rains("3B2", from: last_day)) == "2 2 2 1 1 4, 1"
  expect after_rains("3B2 4B2", from: last_day).replay().season.ending() == :out_of_days
}

test "a wind uses no well, but rain that a gale carries does" {
  var game = after_rains("7B1", from: year_2()).replay()
  game.play(:blow(:fog))
  expect game.season.sight_at(b2)?.well == :full and game.season.hand.size == 5

  game = after_rains("7B1 5B2 2B2 1B2", from: year_2()).replay()
  game.play(:blow(:gale))
  days = game.season.days_left
  game.play(:rain(0, Spot { row: 2, column: 3 }))
  expect game.season.days_left == days and game.season.hand.size == 6
}

test "the days and the drops agree with a tally of the wells, kept move by move" {
  edition = each(Edition.drought, :original)
  var rng = random.new(1), cards_given = 0, cards_lost = 0
  for seed in 0..20 {
    var game = Game(edition, u32(seed)), unused = List<Spot>()
    while not game.is_over() {
      before = copy game.season
      towns = all_spots.filter(spot => before.land.tiles.get(spot)?.sketch.kind == :town)
      open =
        towns.filter(town => before.refusal_at(town) is none and before.land.tiles[town].water < 3)
      move = match rng.choice(open) {
        some(town) => Move.rain(rng.below(before.hand.size), town)
        none => choose_move(before)
      }

      game.play(move)
      if move == :next_year and edition == :drought {
        unused = towns.filter(town => before.land.tiles[town].water >= 3)
      }

      :rain(place, spot) = move else continue
      is_well = unused.has(spot)
      unused.retain(other => other != spot)
      has_room = before.hand.size < 6 or before.hand[place] == 1
      kept = game.season.land.tiles[spot].water - before.land.tiles[spot].water
      given = if is_well and has_room { 4 } else { 0 }
      expect game.season.hand.sum() == before.hand.sum() - kept + given
      expect game.season.days_left == before.days_left - (if is_well { 0 } else { 1 })
      if is_well and has_room { cards_given += 1 } else if is_well { cards_lost += 1 }
    }
  }

  expect (cards_given > 0 and cards_lost > 0) == (edition == :drought)
}
