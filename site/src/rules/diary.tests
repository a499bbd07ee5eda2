// A save holds no map or hand, so it opens as it was left only while the same seed and moves give
// the same game. The answers here were recorded from the rules that players' saves were made by. If
// one changes, so do their games: undo the edit, or keep the old rules for old saves.
import codec
import random { Rng }
import sha256 { Sha256 }

import ./game { year_count }
import ./grid { Spot, all_spots }
import ./season { Ending, Season }
import ./winds { Wind }

// Follows the route some of the time, and otherwise plays any wind, or any card on any tile. It's
// apart from `choose_move`, so that improving that player changes nothing here.
fn wander(season: Season, chance_of_route: F64, edit rng: Rng) -> Move {
  if season.is_over() { return :next_year }
  if season.reaches_mountains() { return :mountains }
  if rng.choice(season.winds) is some(wind) and rng.chance(0.3) and not season.would_waste(wind) {
    return :blow(wind)
  }

  place = rng.below(season.hand.size)
  spot = if rng.chance(chance_of_route) {
    season.land.route.first_where(step => not season.land.is_watered(step))
  } else {
    rng.choice(all_spots.filter(open => season.refusal_at(open) is none))
  }

  :rain(place, spot else panic("the route is always in reach"))
}

fn describe_play(game: Game) -> Text {
  season = game.season
  cards = season.hand.map(card => "{card}") + season.winds.map(wind => "{wind.name}")
  "{cards.join(" ")} {season.is_gale_blowing} {season.days_left} {season.land.route.size} "
    + "{season.ending()?.name else "open"} {game.years_won()} {game.pots_filled()}\n"
}

fn describe_tile(season: Season, spot: Spot) -> Text {
  fate = season.land.last_year.get(spot)?.name else "new"
  tile = season.land.tiles.get(spot) else return "{fate} unlaid\n"
  sketch = tile.sketch
  wet_sides = tile.bleeds().map(bleed => bleed.side.name).join(" ")
  "{fate} {sketch.kind.name} {sketch.drawing.name} {sketch.dye(true).name} {sketch.dye(false).name} "
    + "{wet_sides} {tile.water} {season.land.route.has(spot)}\n"
}

// Plays a hundred games, and returns a digest of each of their years.
fn recording(edition: Edition) -> List<Text> {
  var years = List.filled(year_count, Sha256()), endings = Set<(Int, Ending)>(), winds = Set<Wind>()
  for number in 0..100 {
    var rng = random.new(number)
    var game = Game(edition, u32(rng.below(1_000_000_000)))
    while not game.is_over() {
      move = wander(game.season, 0.5 + F64(number) / 200.0, edit rng)
      years[game.year - 1].add(describe_play(game))
      game.play(move)
      if move is :blow(wind) { winds.add(wind) }
      ending = game.season.ending() else continue
      endings.add((game.year, ending))
      years[game.year - 1].add(describe_play(game))
      for spot in all_spots { years[game.year - 1].add(describe_tile(game.season, spot)) }
    }
  }

  // Every wind was played, and each year ended in all three ways.
  expect winds.size == 3 and endings.size == 15
  years.map(year => codec.hex(year.digest()[..6]))
}

test "a hundred old games still have the same maps, hands and scores, in each of their years" {
  expect recording(:original)
    == ["4c0c4efde6d2", "77f745562556", "382c8d3d851d", "69e07a181eb6", "056a15dda908"]
}

test "so do a hundred games of the drought" {
  expect recording(:drought)
    == ["350cca032113", "53c70da23dd5", "dce756dbc547", "a0a72171d5c8", "c2dba41b3ea2"]
}

test "a save names its edition, unless it's from before there were any" {
  expect json.decode<Diary>(`{"seed":6,"moves":[]}`).edition == :original
  expect json.decode<Diary>(`{"seed":6,"moves":[],"edition":"original"}`).edition == :original
  expect json.decode<Diary>(`{"seed":6,"moves":[],"edition":"drought"}`) == Diary(6)
}

test "every kind of move is still read as it was saved" {
  winds = `{"blow":"fog"},{"blow":"gale"},{"blow":"breeze"}`
  saved =
    `{"seed":6,"moves":[{"rain":[4,{"row":1,"column":2}]},"mountains","next_year",` + winds + `]}`
  expect json.decode<Diary>(saved) == Diary {
    seed: 6,
    moves: [
      :rain(4, Spot { row: 1, column: 2 }),
      :mountains,
      :next_year,
      :blow(:fog),
      :blow(:gale),
      :blow(:breeze),
    ],
  }
}
