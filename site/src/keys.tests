import random
import test_tabs { BrowserTab, css, wait }

import ./games { after_rains, autoplayed_to, one_row_short, way_north }
import ./helpers { hand, label, open_game, rain, saved_game, switch_game, text, tile, tile_at }
import ./rules/game { Move }
import ./rules/grid { Spot }

with test_tabs

test "the arrows stop at the border, C picks a card, and Enter rains" {
  tab = open_game()
  for key in ["up", "up", "up", "down", "down", "down", "right", "c", "enter"] { tab.press(key) }
  expect label(tab, "E1") == "E1 lake, watered, in reach" and hand(tab) == "3 4 6 7 8"
}

test "Enter rains on the ringed tile, even if the mouse moved the ring" {
  tab = open_game()
  tab.press("left")
  tab.hover(css(tile("E1")))
  tab.press("enter")
  expect label(tab, "E1") == "E1 lake, watered, in reach" and hand(tab) == "2 5 6 7 8"
}

test "Enter that's held until the rain stops doesn't rain again" {
  tab = open_game()
  tab.focus(css(tile("D1")))
  tab.key_down("enter")
  wait(2s)
  tab.key_repeat("enter")
  expect text(tab, "#days") == "15 days left" and hand(tab) == "2 5 6 7 8"
}

test "a held key makes just one move, on any control that could make several" {
  set_time_limit(120s)
  tab = open_game()

  // This earns two sea breezes.
  rain(tab, "8D1 5D2 3C2 2C3 6B3")
  key = each("enter", "space")
  for control in ["#wind-breeze", tile("D1"), tile("B1"), tile("D3")] {
    moves_made = saved_game(tab).moves.size
    tab.focus(css(control))
    tab.key_down(key)
    for pause in [30ms, 500ms, 2s, 5s] {
      wait(pause)
      tab.key_repeat(key)
    }

    tab.key_up(key)
    expect saved_game(tab).moves.size == moves_made + 1
  }
}

test "an arrow brings the ring back to the tile that the mouse took it from" {
  tab = open_game()
  tab.press("down")
  tab.hover(css(tile("C1")))
  for key in ["right", "enter"] { tab.press(key) }
  expect label(tab, "D1") == "D1 lake, watered, in reach" and hand(tab) == "2 5 6 7 8"
}

test "Enter doesn't end the year once the mouse has gone from the mountains to a tile" {
  set_time_limit(120s)
  tab = open_game()
  rain(tab, way_north)
  tab.press("up")
  tab.hover(css(tile("D8")))
  tab.press("enter")
  expect label(tab, "D8") == "D8 forest, watered, out of reach"
}

test "Enter wins with the mouse on the banner, unless the mouse has gone back to a tile" {
  tab = open_game(diary: after_rains(one_row_short))
  rain(tab, "7D9")
  tab.hover(css(".banner"))
  expect text(tab, ".forecast") == "You're aiming at the mountains. Rain there would win the year."
  goes_back = each(false, true)
  if goes_back { tab.hover(css(tile("D9"))) }
  tab.press("enter")
  if goes_back {
    expect text(tab, ".report h2") == "The season turns"
    expect saved_game(tab).moves.last() == :rain(0, Spot { row: 8, column: 3 })
  } else {
    expect text(tab, ".report h2, #pots") == "The rivers run | 12 pots filled"
    expect text(tab, ".forecast") == "This season is over."
  }
}

test "Enter costs nothing with the mouse on the sign" {
  tab = open_game()
  tab.press("left")
  tab.hover(css(".sign"))
  expect text(tab, ".forecast") == "You're aiming at the mountains. They're still too far."
  tab.press("enter")
  expect text(tab, ".news").starts_with("That's too far.")
  expect hand(tab) == "3 5 6 7 8" and text(tab, "#days") == "16 days left"
}

test "south of the mountains is the last row" {
  set_time_limit(120s)
  tab = open_game()
  rain(tab, way_north)
  for key in ["up", "down"] { tab.press(key) }
  expect tab.is_focused(css(tile("D9")))
}

test "the keys can win the year, by Tab or by going back to the mountains after the mouse" {
  tab = open_game(diary: autoplayed_to(1, 15))
  tab.focus(css(tile("D1")))
  tab.press("shift+tab")
  if each(false, true) {
    tab.hover(css(tile("D9")))
    tab.press("up")
  }

  tab.press("enter")
  expect text(tab, ".report h2") == "The rivers run"
}

// The mouse keeps to the mountains and a few tiles by them, so that it often crosses the arrows'
// path. Row 9 is the mountains.
table Steer          | northward: Int | eastward: Int | hovered: (Int, Int)? {
  up                 | 1              | 0             | none
  down               | -1             | 0             | none
  left               | 0              | -1            | none
  right              | 0              | 1             | none
  mouse_to_c9        | 0              | 0             | (8, 2)
  mouse_to_d9        | 0              | 0             | (8, 3)
  mouse_to_d8        | 0              | 0             | (7, 3)
  mouse_to_mountains | 0              | 0             | (9, 0)
}

// Steers the page from D9, and returns the move that Enter should then make. After each step, the
// page's one ring must be where Enter would rain.
fn follow(tab: BrowserTab, steers: [Steer]) -> Move {
  var ringed = Spot { row: 8, column: 3 }, is_on_mountains = false
  tab.focus(css(tile_at(ringed)))
  for steer in steers {
    if steer.hovered is some((row, column)) {
      is_on_mountains = row == 9
      if not is_on_mountains { ringed = Spot { row, column } }
      tab.hover(css(if is_on_mountains { "#mountains" } else { tile_at(ringed) }))
      tab.hover(css("h1"))
    } else {
      tab.press(steer.name)

      // North of the mountains is nothing, and the other arrows lead back from them.
      row = ringed.row + if is_on_mountains { 0 } else { steer.northward }
      ringed = Spot { row: row.clamp(0, 8), column: (ringed.column + steer.eastward).clamp(0, 6) }
      is_on_mountains = steer == :up and (is_on_mountains or row > 8)
    }

    expect tab.attribute(css(tile_at(ringed)), "tabindex") == "0"
    rings = [".lens-ring", ".mountain-ring"].map(ring => tab.count(css(ring)))
    expect rings == if is_on_mountains { [0, 1] } else { [1, 0] }
  }

  if is_on_mountains { :mountains } else { :rain(0, ringed) }
}

// The walks share a tab, since opening one takes far longer than a walk.
test "Enter rains wherever the arrows and the mouse have led" {
  set_time_limit(120s)
  diary = autoplayed_to(1, 15)
  tab = open_game(diary: diary)
  var rng = random.new(each(0..3))
  for _ in 0..20 {
    move = follow(tab, List.filled_by(6, _ => Steer.all[rng.below(Steer.all.size)]))
    tab.press("enter")
    expect saved_game(tab).replay() == diary.with_move(move).replay()
    switch_game(tab, diary)
    tab.focus("Sound")
  }
}

test "a resting mouse doesn't take the ring when the arrows scroll the map" {
  set_time_limit(120s)
  tab = open_game()
  tab.resize(500, 400)

  // The map is scrolled away, and comes back under the mouse.
  tab.scroll_by(css("h1"), 0.0, 400.0)
  top = tab.bounding_box(css(".continent")).y
  forest = tab.bounding_box(css("{tile("C2")} .ground"))
  tab.point_at(css("main"), forest.x + forest.width / 2.0, 178.0 - tab.bounding_box(css("main")).y)
  for key in ["right", "left", "enter"] {
    tab.press(key)
    wait(1s)
  }

  expect tab.bounding_box(css(".continent")).y > top and tab.count(css(".tile:hover")) == 1
  expect label(tab, "D1") == "D1 lake, watered, in reach" and hand(tab) == "2 5 6 7 8"
}

test "a resting mouse doesn't take the ring when the Dry draws under it" {
  set_time_limit(120s)
  tab = open_game()

  // This is where A4 will be.
  tab.point_at(css(".continent"), 107.0, 550.0)
  for key in ["down", "enter", "up", "enter"] {
    tab.press(key)
    wait(2s)
  }

  expect label(tab, "D2") == "D2 town, watered, 1 of 3 pots full, in reach"
}
