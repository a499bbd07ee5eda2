import json
import test_tabs { css, open_blank_tab }

import ../helpers { hand, open_game, rain, text, tile }
import ../rules/diary { Diary }

with test_tabs

test "one wet edge narrows the chart, and a second settles it" {
  tab = open_game()
  tab.hover(css(tile("D2")))
  expect text(tab, ".possible .kind") == "Town | Dunes | Salt pan | Stones"
  rain(tab, "8D1")
  tab.hover(css(tile("D2")))
  expect text(tab, ".verdict") == "It bleeds red, so it may be real. A second wet edge will tell."
  expect text(tab, ".possible .kind") == "Town | Salt pan | Stones"
  expect text(tab, ".forecast")
    == "If it's real, your 7 would fill every pot, earn a sea breeze and rise as a 3."
  rain(tab, "3E1")
  tab.hover(css(tile("D2")))
  expect text(tab, ".possible .kind") == "Town"
  expect text(tab, ".forecast") == "Your 2 would fill 1 pot and rise as a 1."
}

test "the lens warns of a mirage that the ink has given away" {
  tab = open_game()
  tab.hover(css(tile("G1")))
  expect text(tab, ".possible .kind") == "Stones"
  expect tab.count(css(".possible .dye-violet")) == 1 and tab.count(css(".possible .dye-red")) == 1
  expect text(tab, ".verdict").starts_with("A mirage. No real lake bleeds")
  expect text(tab, ".forecast") == "Your 3 would be gone for good."
}

test "a finger's first tap looks, and its second rains" {
  tab = open_blank_tab()
  tab.add_touch_screen()
  tab.store(:local, "game", json.encode(Diary { seed: 1 }))
  tab.visit("/")

  // The lens starts on D1, but that isn't a tap.
  tab.tap(css(tile("D1")))
  tab.tap(css(tile("C1")))
  tab.tap(css(tile("E1")))
  expect text(tab, ".possible .kind") == "Lake" and hand(tab) == "3 5 6 7 8"
  tab.tap(css(tile("E1")))
  expect hand(tab) == "2 5 6 7 8"
}
