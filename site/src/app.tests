import test_tabs { css, open_tab }

with test_tabs

test "the Dry has drawn three rows when the page opens" {
  tab = open_tab("/")
  expect tab.count(css(".tile")) == 21 and tab.count(css(".undrawn")) == 42
}
