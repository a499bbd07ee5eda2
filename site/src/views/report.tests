import test_tabs { css }

import ../games {
  after_rains, autoplayed_to, finished_game, out_of_days, out_of_rain, straight_north,
  thirsty_way_north, way_north,
}
import ../helpers { hand, label, open_game, rain, text, tile }
import ../rules/diary { Diary }

with test_tabs

test "a won year lists its towns, and they come back as the list says" {
  set_time_limit(120s)
  tab = open_game()
  rain(tab, way_north)
  expect tab.count(css(".route")) == 0 and tab.count(css(".goal.in-reach .banner")) == 1
  tab.click("The mountains")
  expect text(tab, ".report h2") == "The rivers run" and tab.count(css(".route")) == 1
  expect label(tab, "G1") == "G1 lake, a mirage over stones, out of reach"

  // The route runs through D1, D2, E3, D4, D5, C6, D7, D8 and D9.
  expect tab.attribute(css(".route .dots"), "d")
    == "M323.3 775.0L366.6 700.0L409.9 625.0L366.6 550.0L323.3 475.0"
      + "L280.0 400.0L323.3 325.0L366.6 250.0L323.3 175.0"

  // Kesavari is at B2, and Maranad at D2.
  expect text(tab, "#watered") == "Kesavari, Orupur, Tavadal and Chandivari"
  expect text(tab, "#skipped") == "Maranad, Nilisund and Amakot"
  tab.click("Begin year 2")
  expect text(tab, ".calendar h2") == "Year 2 of 5 14 days left"
  expect tab.count(css("{tile("B2")} .pennant")) == 1
    and tab.count(css("{tile("D2")} .pennant")) == 0
  pots = text(tab, "#pots")
  rain(tab, "5D1 7D2")
  expect label(tab, "D2").starts_with("D2 town, a mirage") and text(tab, "#pots") == pots
  expect text(tab, ".news").starts_with("Maranad waited for you")
}

test "a town that was watered last year takes rain like any real one" {
  set_time_limit(120s)
  tab = open_game()
  rain(tab, out_of_rain)
  tab.click("Begin year 2")
  rain(tab, "5D1 7D2")
  expect text(tab, ".news").starts_with("The town is real. It keeps 4")
  expect text(tab, "#pots") == "6 pots filled"
}

test "raining on one lake all season loses the year" {
  set_time_limit(120s)
  tab = open_game()
  rain(tab, "8D1 7D1 7D1 6D1 6D1 6D1 5D1 5D1 5D1 5D1 4D1 4D1 4D1 4D1 3D1 3D1")
  expect text(tab, ".report h2") == "The season turns" and text(tab, "#watered") == "none"
  expect text(tab, "#skipped")
    == "Kesavari, Maranad, Nilisund, Orupur, Tavadal, Amakot and Chandivari"
  tab.click(css(tile("E1")))
  expect label(tab, "E1") == "E1 lake, real, out of reach"
}

test "three years of the five win the game" {
  set_time_limit(120s)
  (wins, winner) = each((2, "The Dry wins"), (3, "The Rain wins"))
  tab = open_game(diary: finished_game(wins))
  expect text(tab, ".winner") == winner
  expect text(tab, "#final-score").starts_with("You won {wins} of the 5 years")
  for year in 1..=5 {
    expect tab.name_of(css(".score li:nth-child({year})"))
      == "Year {year}, {if year <= wins { "won" } else { "lost" }}"
  }

  tab.click("Play again")
  expect text(tab, ".calendar h2") == "Year 1 of 5 16 days left"
}

test "a won year says what the river filled, and gives next year's wells and days" {
  tab = open_game(diary: after_rains(way_north))
  expect hand(tab) == "4" and text(tab, "#pots") == "8 pots filled"
  tab.click("The mountains")
  if each(false, true) { tab.reload() }
  expect text(tab, "#river") == "1 pot in Chandivari, 1 in Orupur and 2 in Kesavari"
  expect text(tab, "#pots") == "12 pots filled"
  expect text(tab, "#wells") == "Kesavari, Orupur, Tavadal and Chandivari"
  expect text(tab, "#next-days") == "Next year has 14 days."
  expect text(tab, "#skipped") == "Maranad, Nilisund and Amakot"
  for town in ["B2", "B3", "D3", "D4"] { expect tab.count(css("{tile(town)} .pot.full")) == 3 }
}

test "a town that the river leaves short gets no well" {
  tab = open_game(diary: after_rains(thirsty_way_north))
  expect hand(tab) == "2 2"
  tab.click("The mountains")
  expect text(tab, "#river") == "2 pots in Chandivari, 1 in Orupur and 1 in Tavadal"
  expect text(tab, "#pots") == "10 pots filled" and text(tab, "#wells") == "Orupur and Chandivari"
}

test "a lost year has no river, but has wells" {
  tab = open_game(diary: after_rains(out_of_days))
  expect text(tab, ".report h2") == "The season turns" and not tab.has_text(css(".report"), "river")
  expect text(tab, "#pots") == "8 pots filled" and text(tab, "#wells") == "Tavadal"
  expect tab.count(css(".river")) == 0 and tab.count(css(".route")) == 1
  expect text(tab, "#next-days") == "Next year has 14 days."
}

test "a river that finds no empty pot says so" {
  tab = open_game(diary: after_rains(straight_north))
  tab.click("The mountains")
  expect text(tab, "#river") == "no pots" and text(tab, "#pots") == "6 pots filled"
}

test "each year but the last gives the next one's days" {
  (year, days) = each((2, 13), (3, 12), (4, 12))
  diary = autoplayed_to(year + 1, 0)
  tab = open_game(diary: Diary { ..diary, moves: diary.moves[..diary.moves.size - 1] })
  expect text(tab, "#next-days") == "Next year has {days} days."
}

test "the last year has a river, but no next year" {
  tab = open_game(diary: finished_game(5))
  expect tab.count(css("#river")) == 1 and tab.count(css("#wells, #next-days")) == 0
}
