import test_tabs { css }

import ../games { after_rains, autoplayed_to }
import ../helpers { open_game, rain, text }

with test_tabs

test "the calendar shows each year's own length, and the sun starts each from the same place" {
  (year, days) = each((1, 16), (2, 14), (3, 13), (4, 12), (5, 12))
  tab = open_game(diary: autoplayed_to(year, 1))
  expect text(tab, ".calendar h2") == "Year {year} of 5 {days - 1} days left"
  expect tab.count(css(".wet-day")) == days - 1 and tab.count(css(".dry-day")) == 1
  expect tab.count(css(".sun[style*='548px 72px']")) == 1
}

// test/paint.mjs checks that urgent days are in bold gold.
test "the days are urgent once only four are left" {
  tab = open_game(diary: after_rains("8D1 7D1 7D1 6D1 6D1 6D1 5D1 5D1 5D1 5D1 4D1"))
  expect text(tab, "#days") == "5 days left" and tab.count(css(".urgent")) == 0
  rain(tab, "4D1")
  expect text(tab, "#days.urgent") == "4 days left"
}
