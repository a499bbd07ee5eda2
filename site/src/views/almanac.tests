import test_tabs { css }

import ../games { out_of_rain }
import ../helpers { open_game, rain, text, tile }

with test_tabs

test "a town fills at most three pots, and the drawing agrees with the score" {
  tab = open_game()
  rain(tab, "5D1 3D2")
  expect text(tab, "#pots") == "2 pots filled" and tab.count(css("{tile("D2")} .pot.full")) == 2
  rain(tab, "8D2")
  expect text(tab, "#pots") == "3 pots filled" and tab.count(css("{tile("D2")} .pot.full")) == 3
}

test "a year lost for lack of rain keeps its pots, and its skipped towns are listed" {
  tab = open_game()
  rain(tab, out_of_rain)
  expect text(tab, ".report h2") == "The sky is empty"
  skipped = text(tab, "#skipped")
  tab.click("Begin year 2")
  expect text(tab, "#skipped-last-year") == "Skipped last year: {skipped}."
  expect text(tab, "#pots") == "3 pots filled" and text(tab, ".opponent") == "The Forger"
  expect tab.name_of(css("li.lost")) == "Year 1, lost" and tab.count(css("li.won")) == 0
}
