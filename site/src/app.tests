import test_tabs { css, open_tab, wait }

import ./games { after_rains, autoplayed_to, finished_game, way_north, year_2 }
import ./helpers { hand, label, open_game, open_save, rain, saved_game, switch_game, text, tile }
import ./rules/diary { Diary }

with test_tabs

test "the Dry has drawn three rows when the page opens" {
  tab = open_tab("/")
  expect tab.count(css(".tile")) == 21 and tab.count(css(".undrawn")) == 42
}

test "the sea has wet two edges of each coast tile, in the colors that its label names" {
  tab = open_tab("/")
  expect tab.count(css(".tile .stain")) == 14 and tab.count(css(".tile .edge.wet")) == 14
  for column in 0..7 {
    label = tab.attribute(css("#tile-0-{column}"), "aria-label") else ""
    for dye in ["violet", "blue", "yellow", "red"] {
      expect label.contains(dye) == (tab.count(css("#tile-0-{column} .stain.dye-{dye}")) == 1)
    }
  }
}

test "rain on a real lake rises weaker, takes a day, and wets its neighbors" {
  tab = open_game()
  expect label(tab, "D2") == "D2 town, dry ink, out of reach"
  rain(tab, "8D1")
  expect hand(tab) == "3 5 6 7 7" and text(tab, "#drops") == "28 drops"
  expect text(tab, "#days") == "15 days left" and tab.count(css(".wet-day")) == 15
  expect text(tab, ".news") == "The lake is real. It keeps 1, and your 8 rises again as a 7."
  expect tab.count(css("{tile("D2")} .stain")) == 1 and tab.count(css("{tile("E2")} .stain")) == 0
  expect tab.count(css(".tile")) == 28 and tab.count(css(".tile.in-reach")) == 9
}

test "a stain is drawn on the edge that faces the rain" {
  tab = open_game()
  rain(tab, "8D1")

  // Angles run clockwise from the east, and D1 is south-east of C2 and south-west of D2.
  expect tab.attribute(css("{tile("C2")} .stain"), "transform") == "rotate(60)"
  expect tab.attribute(css("{tile("D2")} .stain"), "transform") == "rotate(120)"
}

test "rain on a mirage is gone, and the weakest card is chosen in its place" {
  tab = open_game()
  rain(tab, "7C1")
  expect hand(tab) == "3 5 6 8" and tab.attribute("Drizzle 3", "aria-pressed") == "true"
  expect label(tab, "C1") == "C1 forest, a mirage over dunes, out of reach"
  expect text(tab, ".news") == "The forest was a mirage. Your 7 is gone for good."
  rain(tab, "3C1")
  expect hand(tab) == "3 5 6 8" and text(tab, ".news") == "There's nothing there to rain on."
}

test "reaching too far costs nothing" {
  tab = open_game()
  tab.click(css(each(tile("D2"), "#mountains")))
  expect text(tab, ".news").starts_with("That's too far.")
  expect hand(tab) == "3 5 6 7 8" and text(tab, "#days") == "16 days left"
}

test "the game outlasts a reload, and a second tab follows it" {
  tab = open_game()
  other = open_tab("/")
  rain(tab, "8D1 5C1")
  tab.reload()
  expect hand(tab) == "3 6 7 7" and hand(other) == "3 6 7 7"
}

test "a tab that missed two years of play doesn't wipe them out" {
  (tab, later) = (open_game(), autoplayed_to(3, 2))
  switch_game(tab, later, is_heard: false)
  rain(tab, "8D1")
  expect saved_game(tab) == later and text(tab, ".calendar h2") == "Year 3 of 5 11 days left"
  expect text(tab, ".news").starts_with("The game has moved on in another tab.")
  tab.click(css(tile("D1")))
  expect saved_game(tab).moves.size == later.moves.size + 1
}

test "no control saves over a game that its tab hasn't shown, and the tab catches up instead" {
  set_time_limit(120s)
  (shown, control) = each(
    (autoplayed_to(1, 1), css(tile("D1"))),
    (autoplayed_to(1, 1), css("#wind-fog")),
    (autoplayed_to(1, 15), css("#mountains")),
    (autoplayed_to(1, 16), css("button", text: "Begin year 2")),
    (finished_game(3), css("button", text: "Play again")),
    (finished_game(3), css("button", text: "New game")),
  )

  (tab, unseen) = (open_game(diary: shown), autoplayed_to(2, 3, from: Diary(2)))
  switch_game(tab, unseen, is_heard: false)
  tab.click(control)
  expect saved_game(tab) == unseen and text(tab, ".calendar h2") == "Year 2 of 5 11 days left"
}

test "the game can be played when storage is full" {
  tab = open_game()
  tab.set_storage_full(true)
  rain(tab, "8D1 5C1")
  expect hand(tab) == "3 6 7 7"
}

test "a damaged save gives a new game" {
  tab = open_game()
  rain(tab, "8D1")
  tab.store(:local, "game", `{"seed": "x"}`)
  tab.reload()
  expect text(tab, "#days") == "16 days left"
}

test "moves and new games count with no save or a damaged one, however full storage is" {
  tab = open_save(if each(false, true) { `{"seed": "x"}` } else { none })
  tab.set_storage_full(each(false, true))

  // The continent is any at all, so A1 may be a mirage, which covers B1 until it has dissolved.
  for reference in ["A1", "B1"] {
    tab.click(css(tile(reference)))
    wait(4s)
  }

  expect text(tab, "#days") == "14 days left"
  tab.click("New game")
  tab.click("Leave")
  tab.set_storage_full(false)
  tab.click(css(tile("C1")))
  tab.reload()
  expect text(tab, "#days") == "15 days left"
}

test "the page fits a phone, a tablet and a laptop" {
  set_time_limit(120s)
  tab = open_game()
  for (width, height) in [(340, 700), (390, 800), (820, 1100), (1366, 650)] {
    tab.resize(width, height)
    expect not tab.overflows_horizontally(css("html"))
    map = tab.bounding_box(css(".continent"))
    expect map.y + map.height <= F64(height) and not map.overlaps(tab.bounding_box(css(".hand")))
  }
}

test "six cards fit wherever five do, and each holds all that's on it" {
  set_time_limit(120s)
  tab = open_game(diary: after_rains("7B1 2B2", from: year_2()))
  for (width, height) in [
    (340, 700), (700, 360), (820, 1100), (1030, 700), (1030, 800), (1366, 650),
  ] {
    tab.resize(width, height)
    expect not tab.overflows_horizontally(css("html"))
    (cards, map) = (tab.bounding_boxes(css(".rain-card")), tab.bounding_box(css(".continent")))
    for at, card in cards {
      expect card.x >= 0.0 and card.x + card.width <= F64(width) and card.width > 38.0
      expect not cards[..at].any(other => other.overlaps(card))
      expect not tab.overflows_horizontally(css(".rain-card:nth-child({at + 1})"))
      expect card.y + card.height <= F64(height) and not card.overlaps(map)
    }

    expect cards.size == 6
  }
}

test "clicking about at random breaks nothing" {
  set_time_limit(120s)
  tab = open_game()
  tab.run_random_steps(150)
  expect tab.count(css(".continent")) == 1 and tab.count(css(".lens")) == 1
}

test "a new game in another tab leaves this one with a card chosen and a tile under the lens" {
  tab = open_game()
  rain(tab, "8D1")
  tab.hover(css(tile("D4")))
  other = open_tab("/")
  other.click("New game")
  other.click("Leave")
  expect text(tab, "#days") == "16 days left" and tab.count(css(".lens")) == 1
  expect tab.count(css(".rain-card[aria-pressed=true]")) == 1
}

test "when there's no news, the page says what to do next" {
  set_time_limit(120s)
  tab = open_game()
  expect text(tab, ".news")
    == "You are the monsoon, bound for the mountains. Pick a card and rain on the coast, but check the ink first."
  rain(tab, "3A1")
  tab.reload()
  expect text(tab, ".news") == "Pick a card, and rain next to land that you've watered."
  rain(tab, way_north.strip_prefix("3A1 ") else panic("the way north begins on A1"))
  tab.reload()
  expect text(tab, ".news") == "The mountains are in reach. Rain on them to win the year."
  tab.click("The mountains")
  tab.click("Begin year 2")
  expect text(tab, ".news")
    == "The Dry has learned something. It draws each mirage in an ink that shares a dye with the real thing."
}

test "the README's first move works on whichever continent is dealt" (seed: u32) {
  set_time_limit(120s)
  tab = open_game(diary: Diary(seed))
  real = ["A1", "B1", "C1", "D1", "E1", "F1", "G1"].first_where(reference => {
    tab.hover(css(tile(reference)))
    verdict = text(tab, ".verdict")
    ["lake", "forest", "town"].any(land => verdict.ends_with("This {land} is real."))
  })

  dealt = tab.texts(css(".strength"))
  expect text(tab, "#days") == "16 days left" and tab.count(css(".tile")) == 21
  tab.click(css(tile(real else panic("the coast has no real tile"))))
  held = tab.texts(css(".strength"))
  expect held[0] < dealt[0] and held[1..] == dealt[1..]
  expect text(tab, "#days") == "15 days left" and tab.count(css(".tile")) == 28
}
