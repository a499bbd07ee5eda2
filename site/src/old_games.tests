import test_tabs { BrowserTab, css }

import ./games { autoplayed_to }
import ./helpers { hand, open_save, rain, saved_game, switch_game, text, tile }
import ./views/sign { expect_sign }

with test_tabs

// These are games as the page saved them before the drought came. Players have saves like them, so
// never remake one.
const first_year_won: Str = embed "saves/continent-1.json"
const whole_game: Str = embed "saves/continent-6.json"

fn skip_to_year_2(tab: BrowserTab) { switch_game(tab, autoplayed_to(2, 0, from: saved_game(tab))) }

test "an old save opens on the score that it was left with" {
  expect text(open_save(whole_game), "#final-score")
    == "You won 3 of the 5 years, and filled 1 pot."
}

test "an old game plays on by the old rules, even once it's been saved again" {
  tab = open_save(first_year_won)
  expect text(tab, "#pots") == "8 pots filled"
    and tab.count(css(".river, #river, #wells, #next-days")) == 0
  tab.click("Begin year 2")
  expect hand(tab) == "3 5 6 7 8" and text(tab, "#days") == "16 days left"
  expect tab.count(css(".tile .pennant")) == 3 and tab.count(css(".well")) == 0
  rain(tab, "8B1 3B2")
  tab.reload()
  expect hand(tab) == "1 5 6 7 4" and text(tab, "#days") == "14 days left"
  expect tab.count(css(".wet-day, .dry-day")) == 16
}

test "an old game has the sign too" {
  tab = open_save(first_year_won)
  expect text(tab, "#pots") == "8 pots filled"
  expect_sign(tab, [])
  tab.click("Begin year 2")
  expect text(tab, "#days") == "16 days left"
  expect_sign(tab, ["At least 10 rains away"])
  rain(tab, "7B1")
  expect_sign(tab, ["At least 9 rains away"])
}

test "a game that's begun from an old one has the drought" {
  (save, buttons) =
    each((whole_game, ["Play again"][..]), (first_year_won, ["New game", "Leave"][..]))
  tab = open_save(save)
  for button in buttons { tab.click(button) }
  tab.reload()
  skip_to_year_2(tab)
  expect text(tab, ".calendar h2") == "Year 2 of 5 14 days left"
}

test "so has a first game, and one that replaces a damaged save" {
  tab = open_save(if each(false, true) { `{"seed": "x"}` } else { none })
  tab.click(css(tile("A1")))
  skip_to_year_2(tab)
  expect text(tab, ".calendar h2") == "Year 2 of 5 14 days left"
}
