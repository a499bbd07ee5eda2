import test_tabs

import ./helpers { hand, label, open_game }

with test_tabs

test "the arrows stop at the border, C picks a card, and Enter rains" {
  tab = open_game()
  for key in ["up", "up", "up", "down", "down", "down", "right", "c", "enter"] { tab.press(key) }
  expect label(tab, "E1") == "E1 lake, watered" and hand(tab) == "3 4 6 7 8"
}
