import math { tau }
import test_tabs { BrowserTab, css, wait }

import ./art/shapes { Point }
import ./games { after_rains, down_to_a_1, straight_north, year_2 }
import ./helpers { hand, open_game, pick, saved_game, switch_game, text, tile, tile_at }
import ./rules/diary { Diary }
import ./rules/grid { Spot, all_spots }

with test_tabs

const map = css(".continent")

test "a double click rains once" {
  tab = open_game()
  tab.double_click(css(tile("D1")))
  expect text(tab, "#days") == "15 days left"
}

test "a click on the sign is a click on the mountains" {
  set_time_limit(120s)
  tab = open_game()
  tab.point_at(css(".sign"), 20.0, 20.0)
  tab.pointer_down()
  tab.pointer_up()
  expect text(tab, ".news").starts_with("That's too far.") and text(tab, "#days") == "16 days left"
  expect tab.is_focused(css("#mountains"))
}

test "a finger's first tap looks, and its second rains" {
  tab = open_game(screen: :touch, has_sound: true)

  // The lens starts on D1, but that isn't a tap.
  tab.tap(css(tile("D1")))
  tab.tap(css(tile("C1")))
  tab.tap(css(tile("E1")))
  expect text(tab, ".possible .kind") == "Lake" and hand(tab) == "3 5 6 7 8"
  tab.tap(css(tile("E1")))
  expect hand(tab) == "2 5 6 7 8"
}

test "once a tap has taken the ring to the mountains, a tap on the last tile only looks again" {
  set_time_limit(120s)
  tab = open_game()
  for target in [tile("E1"), "#mountains", tile("E1")] { tab.tap(css(target)) }
  expect text(tab, ".forecast") == "Your 3 would rise as a 2." and hand(tab) == "3 5 6 7 8"
  tab.tap(css(tile("E1")))
  expect hand(tab) == "2 5 6 7 8"
}

test "a click or a double click on a looming mirage only dismisses it" {
  tab = open_game()
  tab.click(css(tile("C1")))
  wait(1.5s)

  // This is the middle of D1.
  tab.point_at(map, 323.3, 775.0)
  if each(false, true) {
    tab.double_click(map)
  } else {
    tab.pointer_down()
    tab.pointer_up()
  }

  expect hand(tab) == "5 6 7 8" and text(tab, "#days") == "15 days left"
  expect tab.count(css(".dissolving")) == 0
  wait(1s)
  tab.click(css(tile("D1")))
  expect hand(tab) == "4 6 7 8" and text(tab, "#days") == "14 days left"
}

test "a double click that rains on a mirage leaves it to dissolve in full" {
  tab = open_game()
  tab.point_at(map, 236.7, 775.0)
  tab.double_click(map)
  expect hand(tab) == "5 6 7 8" and text(tab, "#days") == "15 days left"
  wait(3.7s)
  expect tab.count(css(".dissolving")) == 1
  wait(0.2s)
  expect tab.count(css(".dissolving")) == 0 and text(tab, ".reading h2") == "Dunes"
}

// A late press begins on the mirage, and ends once it has dissolved.
type Gesture = click | double_click | late_click | tap | late_tap

fn make(tab: BrowserTab, gesture: Gesture, point: Point) {
  is_touch = gesture is :tap | :late_tap
  if is_touch {
    tab.finger_down(map, point.x, point.y)
  } else {
    tab.point_at(map, point.x, point.y)
  }

  if gesture == :double_click { return tab.double_click(map) }
  if not is_touch { tab.pointer_down() }
  if gesture is :late_click | :late_tap { wait(400ms) }
  if is_touch { tab.finger_up() } else { tab.pointer_up() }
}

// Games with a mirage in reach: amid real land, in a corner, and by mountains that are in reach
// too.
fn scenes() -> List<(Diary, Text)> {
  [
    (after_rains("8B1 7D1 6D2"), "C1"),
    (after_rains("8E1"), "G1"),
    (after_rains(straight_north), "C9"),
  ]
}

// Goes back to this game and rains on a mirage. Returns the middle of where that looms on the map.
fn raise_mirage(tab: BrowserTab, diary: Diary, reference: Str) -> Point {
  switch_game(tab, diary)
  tab.focus("Sound")
  tab.press_in(css(tile(reference)), "enter")
  wait(3.6s)
  (paper, mirage) = (tab.bounding_box(map), tab.bounding_box(css(".dissolving .ground")))
  Point {
    x: (mirage.x + mirage.width / 2.0 - paper.x) * 690.0 / paper.width,
    y: (mirage.y + mirage.height / 2.0 - paper.y) * 690.0 / paper.width,
  }
}

test "no press on any part of a looming mirage does more than dismiss it" {
  set_time_limit(120s)
  (diary, reference) = scenes()[each(0..3)]
  tab = open_game()
  for gesture in Gesture.all {
    for third in 0..3 {
      middle = raise_mirage(tab, diary, reference)
      (saved, said) = (saved_game(tab), text(tab, ".news, .lens"))
      angle = tau * (F64(third) / 3.0 - 0.25)
      make(tab, gesture, Point {
        x: middle.x + 95.0 * angle.cos(),
        y: middle.y + 95.0 * angle.sin(),
      })

      expect saved_game(tab) == saved and tab.count(css(".dissolving")) == 0
      expect text(tab, ".news, .lens") == said
    }
  }
}

test "a tile that a looming mirage doesn't cover takes rain as usual" {
  set_time_limit(120s)
  (diary, reference) = scenes()[0]
  tab = open_game()
  gestures: List<Gesture> = each([:click], [:double_click], [:tap, :tap])
  middle = raise_mirage(tab, diary, reference)
  before = saved_game(tab)

  // This is the far side of D1, whose middle is hidden.
  for gesture in gestures { make(tab, gesture, Point { x: middle.x + 118.0, y: 775.0 }) }
  expect saved_game(tab) == before.with_move(:rain(1, Spot { row: 0, column: 3 }))
}

test "a double click that ends the year doesn't press the button that scrolls under it" {
  set_time_limit(120s)
  tab = open_game(diary: after_rains(down_to_a_1))
  tab.resize(500, 340)
  clicked = tab.bounding_box(css(tile("D3")))
  tab.double_click(css(tile("D3")))
  expect text(tab, ".report h2") == "The sky is empty"
  expect tab.bounding_box("Begin year 2").overlaps(clicked)
}

test "a click or two taps low on a town with a well rain on that town" {
  set_time_limit(120s)
  tab = open_game(diary: after_rains("5D1 7C2", from: year_2()))
  tab.resize(1024, 700)
  pick(tab, "6")
  (paper, town) = (tab.bounding_box(map), tab.bounding_box(css("{tile("D3")} .ground")))
  (x, y) = (town.x + town.width / 2.0 + 10.0, town.y + town.height / 2.0 + 17.0)
  if each(false, true) {
    tab.point_at(css("main"), x, y)
    tab.pointer_down()
    tab.pointer_up()
  } else {
    for _ in 0..2 {
      tab.finger_down(css("main"), x, y)
      tab.finger_up()
    }
  }

  expect hand(tab) == "2 4 4 3 6 4" and text(tab, "#days") == "12 days left"
  expect text(tab, ".wind strong") == "Fog ×2" and tab.bounding_box(map) == paper
}

test "the map stays where it is as each tile is pointed at, and each card picked" {
  set_time_limit(120s)
  diary = after_rains("7B1", from: year_2())
  (tab, season) = (open_game(diary: diary), diary.replay().season)
  (width, height) = each((1024, 700), (1100, 650), (1120, 760), (1280, 720))
  tab.resize(width, height)
  pick(tab, "5")
  paper = tab.bounding_box(map)
  for spot in all_spots.filter(spot => season.sight_at(spot) is not none) {
    tab.hover(css(tile_at(spot)))
    expect tab.bounding_box(map) == paper
  }

  tab.hover(css(tile("B2")))
  for card in season.hand {
    pick(tab, "{card}")
    expect text(tab, ".reading h2") == "Kesavari" and tab.bounding_box(map) == paper
  }
}
