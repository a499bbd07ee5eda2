import test_tabs { css }

import ../games { year_2 }
import ../helpers { open_game, rain, text }
import ../rules/diary { Diary }
import ../rules/ink { Dye }

with test_tabs

test "a new game has to be confirmed" {
  tab = open_game()
  rain(tab, "8D1")
  tab.click("New game")
  tab.press("escape")
  expect text(tab, "#days") == "15 days left"
  tab.click("New game")
  tab.click("Leave")
  tab.reload()
  expect text(tab, "#days") == "16 days left"
}

test "the help opens and closes" {
  tab = open_game()
  tab.click("How to play")
  expect tab.count(css("dialog figure")) == 4
  tab.click("Back to the map")
  expect tab.count(css("dialog figure")) == 0
}

test "the help tells of the last card, the sign, the torn flag and Enter" {
  tab = open_game()
  tab.click("How to play")
  tab.click(css("summary"))
  for rule in [
    "a 1 is used up anywhere",
    "The mountains need a card",
    "Their sign counts the fewest rains that could get you there",
    "Skip it, and it returns as a mirage under a torn flag.",
    "Enter rains once the arrows have picked a tile.",
    "It rains where the blue ring is",
  ] {
    expect tab.has_text(css("dialog"), rule)
  }
}

test "the help's examples show the dyes that their captions name" {
  tab = open_game()
  tab.click("How to play")
  shown = List.filled_by(4, at => {
    figure = "dialog figure:nth-child({at + 1})"
    dyes = Dye.all.filter(dye => tab.count(css("{figure} .stain.dye-{dye.name}")) > 0)
    "[{dyes.map(dye => dye.name).join(" ")}] {text(tab, figure)}"
  })

  expect shown == [
    "[] Dry ink. Is it a lake?",
    "[violet] Violet: a lake, dunes or stones.",
    "[violet blue] With blue, it's a real lake.",
    "[violet yellow] With yellow, it's only dunes.",
  ]
}

test "sound stays off once it's turned off" {
  set_time_limit(120s)
  tab = open_game(has_sound: true)
  rain(tab, "8D1 3C1")
  expect tab.attribute("Sound", "aria-pressed") == "true"
  tab.click("Sound")
  tab.reload()
  expect tab.attribute("Sound", "aria-pressed") == "false"
}

test "the help tells of the drought, the river and the wells, if the game has them" {
  (diary, is_new) = each((year_2(), true), (Diary { ..year_2(), edition: :original }, false))
  tab = open_game(diary: diary)
  tab.click("How to play")
  expect tab.has_text(css("dialog"), if is_new { "have 14 days to" } else { "have 16 days to" })
  for words in ["drought", "16, 14, 13, 12 and 12 days", "river", "well", "seventh card"] {
    expect tab.has_text(css("dialog"), words) == is_new
  }
}
