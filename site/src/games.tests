// The games that the tests start from.
//
// Most are on continent 1. Its hand is 3, 5, 6, 7 and 8, and its first rows are these,
// with the mirages in brackets:
//
//        A        B      C          D      E          F          G
//     3  lake     town   forest     town   lake       town       forest
//     2  [lake]   town   forest     town   [forest]   town       lake
//     1  forest   forest [forest]   lake   lake       [forest]   [lake]
//
// Rains are written as in "8D1 7D2". Each is a card, the leftmost of that strength, and a tile.
import ./rules/diary { Diary }
import ./rules/game { Move }
import ./rules/grid { Spot }
import ./rules/peek
import ./rules/players { choose_move }

// This leaves one row to cross, with two days to go.
pub const one_row_short = "3A1 2B1 1B2 5C3 3B3 1C2 6D3 3D4 1E5 8D5 7C6 4D7 3C8 2C9"

// This leaves the mountains in reach, with one day to go.
pub const way_north = one_row_short + " 7D9"

// This spends those two days further south, and loses the year.
pub const out_of_days = one_row_short + " 7D5 6D5"

// These lose three cards to mirages and wear down the rest, until the year is lost. They fill D2,
// and skip B2.
pub const down_to_a_3 = "3C1 5F1 6G1 8D1 7D2 7E2"
pub const down_to_a_1 = down_to_a_3 + " 3D2"
pub const out_of_rain = down_to_a_1 + " 1D2"

// This leaves one card, with ten days to go and the known mirage at G1 in reach.
pub const down_to_an_8 = "3C1 5F1 6A1 4A2 7E1 6E2"

// This dawdles on D3, until the mountains are one rain further than the days allow.
pub const too_far = "3A1 2B1 1B2 5C3 3B3 1C2 6D3 3D3 1D3 7D3"

// These two also leave the mountains in reach. One leaves no empty pot for the river, and the other
// leaves more than it can fill.
pub const straight_north = "8D1 7D2 7E3 6D4 6D5 5C6 3D7 3D8 3D9"
pub const thirsty_way_north = "7B1 3B2 4B3 2C3 1D3 1D4 6D5 5C6 3D7 5C8 8C9 3D9"

// From `year_2`, this leaves just a 1, with B2's full well in reach.
pub const last_1_by_a_well = "4F1 5E1 6D2 7G1 6F2 3B1 1B1 2A1"

// From `year_2`, this leaves six cards and every kind of wind.
pub const every_wind = "7B1 5B2 6B3"

// Year 2 after a win by `way_north`, which filled B2, B3, D3 and D4, and skipped D2, F2 and F3.
pub fn year_2() -> Diary {
  after_rains(way_north).with_move(:mountains).with_move(:next_year)
}

// The game that the page would save after these rains, which is much quicker to open than to play.
pub fn after_rains(rains: Str, from: Diary = Diary(1)) -> Diary {
  var diary = copy from
  for rain in rains.split(' ') {
    place = diary.replay().season.hand.find(rain[0] - '0') else panic("that card isn't in the hand")
    diary = diary.with_move(:rain(place, Spot { row: rain[2] - '1', column: rain[1] - 'A' }))
  }

  diary
}

// The game once `choose_move` has played on to this year, and spent this many of its days.
pub fn autoplayed_to(year: Int, days_spent: Int, from: Diary = Diary(1)) -> Diary {
  var diary = copy from, game = from.replay()
  while game.year < year or game.season.days_left > game.season.terms.days - days_spent {
    move = choose_move(game.season)
    game.play(move)
    diary = diary.with_move(move)
  }

  diary
}

// A whole game, whose first years are won by following the route, and the rest lost on the coast.
pub fn finished_game(wins: Int) -> Diary {
  var diary = Diary(1), game = diary.replay()
  while not game.is_over() {
    season = game.season
    row = if game.year <= wins { season.land.rows_crossed() } else { 0 }
    is_raining = not season.is_over() and not season.reaches_mountains()
    move = if is_raining { Move.rain(0, peek.route(season)[row]) } else { choose_move(season) }
    game.play(move)
    diary = diary.with_move(move)
  }

  diary
}
