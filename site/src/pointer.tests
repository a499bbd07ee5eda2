import json
import math { tau }
import test_tabs { BrowserTab, css, wait }

import ./art/shapes { Point }
import ./helpers { open_game, played, saved_game, text, tile }
import ./rules/diary { Diary }
import ./rules/grid { Spot }

with test_tabs

const map = css(".continent")

// A late press begins on the mirage, and ends once it has dissolved.
type Gesture = click | double_click | late_click | tap | late_tap

fn make(tab: BrowserTab, gesture: Gesture, point: Point) {
  is_touch = gesture is :tap | :late_tap
  if is_touch {
    tab.finger_down(map, point.x, point.y)
  } else {
    tab.point_at(map, point.x, point.y)
  }

  if gesture == :double_click { return tab.double_click(map) }
  if not is_touch { tab.pointer_down() }
  if gesture is :late_click | :late_tap { wait(400ms) }
  if is_touch { tab.finger_up() } else { tab.pointer_up() }
}

// Games with a mirage in reach: amid real land, in a corner, and by mountains that are in reach
// too.
fn scenes() -> List<(Diary, Text)> {
  [
    (played("8B1 7D1 6D2"), "C1"),
    (played("8E1"), "G1"),
    (played("8D1 7D2 7E3 6D4 6D5 5C6 3D7 3D8 3D9"), "C9"),
  ]
}

// Goes back to this game and rains on a mirage. Returns the middle of where that looms on the map.
fn raise_mirage(tab: BrowserTab, diary: Diary, reference: Str) -> Point {
  tab.store(:local, "game", json.encode(diary))
  tab.focus("Sound")
  tab.press_in(css(tile(reference)), "enter")
  wait(3.6s)
  (paper, mirage) = (tab.bounding_box(map), tab.bounding_box(css(".dissolving .ground")))
  Point {
    x: (mirage.x + mirage.width / 2.0 - paper.x) * 690.0 / paper.width,
    y: (mirage.y + mirage.height / 2.0 - paper.y) * 690.0 / paper.width,
  }
}

test "no press on any part of a looming mirage does more than dismiss it" {
  set_time_limit(120s)
  (diary, reference) = scenes()[each(0..3)]
  tab = open_game()
  for gesture in Gesture.all {
    for third in 0..3 {
      middle = raise_mirage(tab, diary, reference)
      (saved, said) = (saved_game(tab), text(tab, ".news, .lens"))
      angle = tau * (F64(third) / 3.0 - 0.25)
      make(tab, gesture, Point {
        x: middle.x + 95.0 * angle.cos(),
        y: middle.y + 95.0 * angle.sin(),
      })

      expect saved_game(tab) == saved and tab.count(css(".dissolving")) == 0
      expect text(tab, ".news, .lens") == said
    }
  }
}

test "a tile that a looming mirage doesn't cover takes rain as usual" {
  set_time_limit(120s)
  (diary, reference) = scenes()[0]
  tab = open_game()
  gestures: List<Gesture> = each([:click], [:double_click], [:tap, :tap])
  middle = raise_mirage(tab, diary, reference)
  before = saved_game(tab)

  // This is the far side of D1, whose middle is hidden.
  for gesture in gestures { make(tab, gesture, Point { x: middle.x + 118.0, y: 775.0 }) }
  expect saved_game(tab).moves == before.moves + [:rain(1, Spot { row: 0, column: 3 })]
}

test "a double click that ends the year doesn't press the button that scrolls under it" {
  set_time_limit(120s)
  tab = open_game(diary: played("3C1 5F1 6G1 8D1 7D2 7E2 3D2"))
  tab.resize(700, 600)
  tab.scroll_by(css("h1"), 0.0, 150.0)
  clicked = tab.bounding_box(css(tile("D3")))
  tab.double_click(css(tile("D3")))
  expect text(tab, ".report h2") == "The sky is empty"
  expect tab.bounding_box("Begin year 2").overlaps(clicked)
}
