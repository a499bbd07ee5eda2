import test_tabs { css, wait }

import ../helpers { open_game, tile }

with test_tabs

test "a mirage's people are shown dissolving, and then they're gone" {
  tab = open_game()
  tab.click(css(tile("D1")))
  expect tab.count(css(".rainfall")) == 1 and tab.count(css(".dissolving")) == 0
  tab.click(css(tile("C1")))
  expect tab.count(css(".dissolving .drawn-forest .person")) == 1
  wait(4s)
  expect tab.count(css(".rainfall")) == 0 and tab.count(css("{tile("C1")} .person")) == 0
}
