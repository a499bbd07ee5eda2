import test_tabs { css }

import ../helpers { hand, open_game, pick, text }

with test_tabs

test "cards are named by their strength, and C goes round from the last to the first" {
  tab = open_game()
  expect hand(tab) == "3 5 6 7 8"
  expect tab.texts(css(".rain-card .name")) == ["Drizzle", "Shower", "Storm", "Storm", "Deluge"]
  picked = ".rain-card[aria-pressed=true] .strength"
  pick(tab, "8")
  expect text(tab, picked) == "8"
  tab.press("c")
  expect text(tab, picked) == "3"
}
