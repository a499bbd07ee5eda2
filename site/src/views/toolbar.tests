import test_tabs { css }

import ../helpers { open_game, rain, text }

with test_tabs

test "a new game has to be confirmed" {
  tab = open_game()
  rain(tab, "8D1")
  tab.click("New game")
  tab.press("escape")
  expect text(tab, "#days") == "15 days left"
  tab.click("New game")
  tab.click("Leave")
  tab.reload()
  expect text(tab, "#days") == "16 days left"
}

test "the help opens and closes" {
  tab = open_game()
  tab.click("How to play")
  expect tab.count(css("dialog figure")) == 4
  tab.click("Back to the map")
  expect tab.count(css("dialog figure")) == 0
}

test "sound stays off once it's turned off" {
  set_time_limit(120s)
  tab = open_game(has_sound: true)
  rain(tab, "8D1 3C1")
  expect tab.attribute("Sound", "aria-pressed") == "true"
  tab.click("Sound")
  tab.reload()
  expect tab.attribute("Sound", "aria-pressed") == "false"
}
