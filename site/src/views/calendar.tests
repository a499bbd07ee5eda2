import test_tabs { css }

import ../helpers { open_game, played_to, text }

with test_tabs

test "the calendar shows each year's own length, and the sun starts each from the same place" {
  (year, days) = each((1, 16), (2, 14), (3, 13), (4, 12), (5, 12))
  tab = open_game(diary: played_to(1, year, 1))
  expect text(tab, ".calendar h2") == "Year {year} of 5 {days - 1} days left"
  expect tab.count(css(".wet-day")) == days - 1 and tab.count(css(".dry-day")) == 1
  expect tab.count(css(".sun[style*='548px 72px']")) == 1
}
