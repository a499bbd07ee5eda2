import test_tabs { css }

import ../helpers { finished_game, label, open_game, rain, text, tile, way_north }

with test_tabs

test "a won year lists its towns, and they come back as the list says" {
  set_time_limit(120s)
  tab = open_game()
  rain(tab, way_north)
  expect tab.count(css(".route")) == 0 and tab.count(css(".goal.in-reach .banner")) == 1
  tab.click("The mountains")
  expect text(tab, ".report h2") == "The rivers run" and tab.count(css(".route")) == 1
  expect label(tab, "G1") == "G1 lake, a mirage over stones"

  // The route runs through D1, D2, E3, D4, D5, C6, D7, D8 and D9.
  expect tab.attribute(css(".route .dots"), "d")
    == "M323.3 775.0L366.6 700.0L409.9 625.0L366.6 550.0L323.3 475.0"
      + "L280.0 400.0L323.3 325.0L366.6 250.0L323.3 175.0"

  // Kesavari is at B2, and Maranad at D2.
  expect text(tab, "#watered") == "Kesavari, Orupur, Tavadal and Chandivari"
  expect text(tab, "#skipped") == "Maranad, Nilisund and Amakot"
  tab.click("Begin year 2")
  expect text(tab, ".calendar h2") == "Year 2 of 5 14 days left"
  expect tab.count(css("{tile("B2")} .pennant")) == 1
    and tab.count(css("{tile("D2")} .pennant")) == 0
  pots = text(tab, "#pots")
  rain(tab, "5D1 7D2")
  expect label(tab, "D2").starts_with("D2 town, a mirage") and text(tab, "#pots") == pots
  expect text(tab, ".news").starts_with("Maranad waited for you")
}

test "a town that was watered last year takes rain like any real one" {
  set_time_limit(120s)
  tab = open_game()
  rain(tab, "3C1 5F1 6G1 8D1 7D2 7E2 3D2 1D2")
  tab.click("Begin year 2")
  rain(tab, "5D1 7D2")
  expect text(tab, ".news").starts_with("The town is real. It keeps 4")
  expect text(tab, "#pots") == "6 pots filled"
}

test "raining on one lake all season loses the year" {
  set_time_limit(120s)
  tab = open_game()
  rain(tab, "8D1 7D1 7D1 6D1 6D1 6D1 5D1 5D1 5D1 5D1 4D1 4D1 4D1 4D1 3D1 3D1")
  expect text(tab, ".report h2") == "The season turns" and text(tab, "#watered") == "none"
  expect text(tab, "#skipped")
    == "Kesavari, Maranad, Nilisund, Orupur, Tavadal, Amakot and Chandivari"
  tab.click(css(tile("E1")))
  expect label(tab, "E1") == "E1 lake, real"
}

test "three years of the five win the game" {
  set_time_limit(120s)
  (wins, winner) = each((2, "The Dry wins"), (3, "The Rain wins"))
  tab = open_game(diary: finished_game(wins))
  expect text(tab, ".winner") == winner
  expect text(tab, "#final-score").starts_with("You won {wins} of the 5 years")
  for year in 1..=5 {
    expect tab.name_of(css(".score li:nth-child({year})"))
      == "Year {year}, {if year <= wins { "won" } else { "lost" }}"
  }

  tab.click("Play again")
  expect text(tab, ".calendar h2") == "Year 1 of 5 16 days left"
}
