// Opening the page, reading it and playing on it. games.tests has the games to open.
import json
import test_tabs { BrowserTab, css, open_blank_tab, wait }

import ./rules/diary { Diary }
import ./rules/grid { Spot }

// A phone has a touch screen, and a window of its own size.
pub type Screen = plain | touch | phone(width: Int, height: Int)

pub fn open_game(
  diary: Diary = Diary(1),
  screen: Screen = :plain,
  has_sound: Bool = false,
) -> BrowserTab {
  open_save(json.encode(diary), screen: screen, has_sound: has_sound)
}

// Opens the page with this text as its saved game, or with none. Sound needs a real browser, which
// is much slower, so a test has it only if it asks.
pub fn open_save(save: Str?, screen: Screen = :plain, has_sound: Bool = false) -> BrowserTab {
  tab = open_blank_tab()
  if screen != :plain { tab.add_touch_screen() }
  if screen is :phone(width, height) { tab.resize(width, height) }
  tab.store(:local, "game", save)
  if not has_sound { tab.store(:local, "sound", "false") }
  tab.visit("/")
  tab
}

// Saves another game as a second tab would, which is much quicker than opening one.
pub fn switch_game(tab: BrowserTab, diary: Diary, is_heard: Bool = true) {
  tab.store(:local, "game", json.encode(diary), is_heard: is_heard)
}

pub fn saved_game(tab: BrowserTab) -> Diary {
  json.decode<Diary>(tab.stored(:local, "game") else panic("no game is saved"))
}

// The selector for the tile at a map reference, such as C1.
pub fn tile(reference: Str) -> Text { "#tile-{reference[1] - '1'}-{reference[0] - 'A'}" }

pub fn tile_at(spot: Spot) -> Text { "#tile-{spot.row}-{spot.column}" }

pub fn label(tab: BrowserTab, reference: Str) -> Text { tab.name_of(css(tile(reference))) }
pub fn hand(tab: BrowserTab) -> Text { tab.texts(css(".strength")).join(" ") }
pub fn text(tab: BrowserTab, selector: Str) -> Text { tab.texts(css(selector)).join(" | ") }

// Picks the leftmost card of this strength.
pub fn pick(tab: BrowserTab, card: Str) {
  place = tab.texts(css(".strength")).find(card) else panic("that card isn't in the hand")
  tab.click(css(".rain-card:nth-child({place + 1})"))
}

// Plays rains such as "8D1 7D2" by mouse, and waits for each to stop.
pub fn rain(tab: BrowserTab, rains: Str) {
  for move in rains.split(' ') {
    pick(tab, move[..1])
    tab.click(css(tile(move[1..])))
    wait(4s)
  }
}
