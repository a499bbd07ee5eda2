import test_tabs { css, open_tab }

with test_tabs

test "the Dry has drawn three rows when the page opens" {
  tab = open_tab("/")
  expect tab.count(css(".tile")) == 21 and tab.count(css(".undrawn")) == 42
}

test "the sea has wet two edges of each coast tile, in the colors that its label names" {
  tab = open_tab("/")
  expect tab.count(css(".tile .stain")) == 14 and tab.count(css(".tile .edge.wet")) == 14
  for column in 0..7 {
    label = tab.attribute(css("#tile-0-{column}"), "aria-label") else ""
    for dye in ["violet", "blue", "yellow", "red"] {
      expect label.contains(dye) == (tab.count(css("#tile-0-{column} .stain.dye-{dye}")) == 1)
    }
  }
}
