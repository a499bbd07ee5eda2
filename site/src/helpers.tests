// Most page tests play on continent 1. Its hand is 3, 5, 6, 7 and 8, and its first rows are these,
// with the mirages in brackets:
//
//        A        B      C          D      E          F          G
//     3  lake     town   forest     town   lake       town       forest
//     2  [lake]   town   forest     town   [forest]   town       lake
//     1  forest   forest [forest]   lake   lake       [forest]   [lake]
import json
import test_tabs { BrowserTab, css, open_blank_tab, wait }

import ./rules/diary { Diary }
import ./rules/game { Game, Move }
import ./rules/grid { Spot }
import ./rules/peek
import ./rules/players { choose_move }

// These moves leave the mountains in reach, with one day to go.
pub const way_north = "3A1 2B1 1B2 5C3 3B3 1C2 6D3 3D4 1E5 8D5 7C6 4D7 3C8 2C9 7D9"

// A phone has a touch screen, and a window of its own size.
pub type Screen = plain | touch | phone(width: Int, height: Int)

pub fn open_game(
  diary: Diary = Diary(1),
  screen: Screen = :plain,
  has_sound: Bool = false,
) -> BrowserTab {
  open_save(json.encode(diary), screen: screen, has_sound: has_sound)
}

// Opens the page with this text as its saved game, or with none. Sound needs a real browser, which
// is much slower, so a test has it only if it asks.
pub fn open_save(save: Str?, screen: Screen = :plain, has_sound: Bool = false) -> BrowserTab {
  tab = open_blank_tab()
  if screen != :plain { tab.add_touch_screen() }
  if screen is :phone(width, height) { tab.resize(width, height) }
  tab.store(:local, "game", save)
  if not has_sound { tab.store(:local, "sound", "false") }
  tab.visit("/")
  tab
}

// Saves another game as a second tab would, which is much quicker than opening one.
pub fn switch_game(tab: BrowserTab, diary: Diary, is_heard: Bool = true) {
  tab.store(:local, "game", json.encode(diary), is_heard: is_heard)
}

pub fn saved_game(tab: BrowserTab) -> Diary {
  json.decode<Diary>(tab.stored(:local, "game") else panic("no game is saved"))
}

// Year 2 after `way_north`, which filled B2, B3, D3 and D4, and skipped D2, F2 and F3.
pub fn year_2() -> Diary {
  diary = played(way_north)
  Diary { ..diary, moves: diary.moves + [:mountains, :next_year] }
}

pub fn open_year_2() -> BrowserTab { open_game(diary: year_2()) }

// The game that `rain` would save after these moves, which is much quicker to open than to play.
pub fn played(moves: Str, from: Diary = Diary(1)) -> Diary {
  var diary = copy from
  for move in moves.split(' ') {
    place = diary.replay().season.hand.find(move[0] - '0') else panic("that card isn't in the hand")
    diary.moves.push(:rain(place, Spot { row: move[2] - '1', column: move[1] - 'A' }))
  }

  diary
}

// A game that a simple player has brought to this year, and then played for some days.
pub fn played_to(seed: u32, year: Int, days: Int) -> Diary { played_on(Diary(seed), year, days) }

pub fn played_on(take diary: Diary, year: Int, days: Int) -> Diary {
  var game = diary.replay()
  while game.year < year or game.season.days_left > game.season.terms.days - days {
    move = choose_move(game.season)
    game.play(move)
    diary.moves.push(move)
  }

  diary
}

// A whole game, whose first years are won by following the route, and the rest lost on the coast.
pub fn finished_game(wins: Int) -> Diary {
  var game = Game(:drought, 1), moves = List<Move>()
  while not game.is_over() {
    season = game.season
    row = if game.year <= wins { season.land.rows_crossed() } else { 0 }
    is_raining = not season.is_over() and not season.reaches_mountains()
    move = if is_raining { Move.rain(0, peek.route(season)[row]) } else { choose_move(season) }
    game.play(move)
    moves.push(move)
  }

  Diary { ..Diary(1), moves }
}

// The selector for the tile at a map reference, such as C1.
pub fn tile(reference: Str) -> Text { "#tile-{reference[1] - '1'}-{reference[0] - 'A'}" }

pub fn tile_at(spot: Spot) -> Text { "#tile-{spot.row}-{spot.column}" }

pub fn label(tab: BrowserTab, reference: Str) -> Text { tab.name_of(css(tile(reference))) }
pub fn hand(tab: BrowserTab) -> Text { tab.texts(css(".strength")).join(" ") }
pub fn text(tab: BrowserTab, selector: Str) -> Text { tab.texts(css(selector)).join(" | ") }

// Picks the leftmost card of this strength.
pub fn pick(tab: BrowserTab, card: Str) {
  place = tab.texts(css(".strength")).find(card) else panic("that card isn't in the hand")
  tab.click(css(".rain-card:nth-child({place + 1})"))
}

// Plays moves such as "8D1 7D2", each of which is a card and a map reference.
pub fn rain(tab: BrowserTab, moves: Str) {
  for move in moves.split(' ') {
    pick(tab, move[..1])
    tab.click(css(tile(move[1..])))
    wait(4s)
  }
}
