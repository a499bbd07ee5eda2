import test_tabs { css }

import ../helpers { hand, label, open_game, rain, text }

with test_tabs

test "fog is kept when it would tell nothing, and otherwise wets an edge for free" {
  tab = open_game()
  tab.click(css("#wind-fog"))
  expect text(tab, ".wind strong") == "Fog"
  rain(tab, "8D1")
  tab.click(css("#wind-fog"))
  expect label(tab, "D2") == "D2 town, bleeding red and yellow, in reach"
  expect tab.count(css(".wind")) == 0 and text(tab, "#days") == "15 days left"
}

test "full pots earn the wind that the lens promised, and a double click spends just one" {
  tab = open_game()
  rain(tab, "8D1 5D2 3C2 2C3 6B3")
  expect text(tab, ".wind strong") == "Fog | Sea breeze ×2" and hand(tab) == "1 2 3 7 7"
  tab.double_click(css("#wind-breeze"))
  expect text(tab, ".wind strong") == "Fog | Sea breeze" and hand(tab) == "2 3 4 8 8"
}

test "a gale carries rain over a tile" {
  tab = open_game()
  rain(tab, "3B1 5B2")
  expect text(tab, ".news").ends_with("Its people send you a gale.")
  tab.click(css("#wind-gale"))
  rain(tab, "2B4")
  expect label(tab, "B4") == "B4 forest, a mirage over stones, out of reach"
}

test "the page tells of a wind that's kept, one that's played and one that's earned" {
  tab = open_game()
  tab.click(css("#wind-fog"))
  expect text(tab, ".news") == "That wind would change nothing now, so you keep it."
  rain(tab, "8D1")
  tab.click(css("#wind-fog"))
  expect text(tab, ".news") == "Fog rolls in, and the ink begins to creep."
  expect text(tab, ".winds p") == "Fill a town's three pots to earn a wind."
  rain(tab, "3D2 1D2")
  expect text(tab, ".news")
    == "The town is real, and keeps the whole drop. Its people send you a sea breeze."
}
