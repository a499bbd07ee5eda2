import test_tabs { css, wait }

import ../helpers { hand, open_game, text, tile }

with test_tabs

test "a mirage's people are shown dissolving, and then they're gone" {
  tab = open_game()
  tab.click(css(tile("D1")))
  expect tab.count(css(".rainfall")) == 1 and tab.count(css(".dissolving")) == 0
  tab.click(css(tile("C1")))
  expect tab.count(css(".dissolving .drawn-forest .person")) == 1
  wait(4s)
  expect tab.count(css(".rainfall")) == 0 and tab.count(css("{tile("C1")} .person")) == 0
}

test "a click or a double click on a looming mirage only dismisses it" {
  tab = open_game()
  tab.click(css(tile("C1")))
  wait(1.5s)

  // This is the middle of D1.
  tab.point_at(css(".continent"), 323.3, 775.0)
  if each(false, true) {
    tab.double_click(css(".continent"))
  } else {
    tab.pointer_down()
    tab.pointer_up()
  }

  expect hand(tab) == "5 6 7 8" and text(tab, "#days") == "15 days left"
  expect tab.count(css(".dissolving")) == 0
  wait(1s)
  tab.click(css(tile("D1")))
  expect hand(tab) == "4 6 7 8" and text(tab, "#days") == "14 days left"
}

test "a double click that rains on a mirage leaves it to dissolve in full" {
  tab = open_game()
  tab.point_at(css(".continent"), 236.7, 775.0)
  tab.double_click(css(".continent"))
  expect hand(tab) == "5 6 7 8" and text(tab, "#days") == "15 days left"
  wait(3.7s)
  expect tab.count(css(".dissolving")) == 1
  wait(0.2s)
  expect tab.count(css(".dissolving")) == 0 and text(tab, ".reading h2") == "Dunes"
}
