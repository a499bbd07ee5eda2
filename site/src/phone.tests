import random
import test_tabs { BoundingBox, BrowserTab, css, wait }

import ./games {
  after_rains, autoplayed_to, every_wind, finished_game, one_row_short, out_of_days, too_far,
  way_north, year_2,
}
import ./helpers { hand, label, open_game, switch_game, text, tile, tile_at }
import ./rules/diary { Diary }
import ./rules/grid { Spot, all_spots }
import ./rules/players { choose_move }
import ./rules/season { Season }
import ./rules/winds { Wind }
import ./words/lens { forecast, verdict }

with test_tabs

// Each of these selectors must match one part, which is in the window and clear of the others.
fn expect_in_view(tab: BrowserTab, selectors: Str, width: Int, height: Int) {
  parts = tab.bounding_boxes(css(selectors))
  expect parts.size == selectors.split(',').list().size
  for at, part in parts {
    expect part.x >= 0.0 and part.x + part.width <= F64(width)
    expect part.y >= 0.0 and part.y + part.height <= F64(height)
    expect not parts[..at].any(other => other.overlaps(part))
  }
}

// Taps a tile, which must stay where it is. The whole map, the lens's parts and the hand must then
// all be in the window, and clear of one another.
fn look_at(tab: BrowserTab, spot: Spot, width: Int, height: Int) {
  ground = css("{tile_at(spot)} .ground")
  before = tab.bounding_box(ground)
  tab.tap(css(tile_at(spot)))
  expect tab.bounding_box(ground) == before

  expect_in_view(tab, ".continent, .verdict, .chart, .forecast, .hand", width, height)
  [lens, forecast] = tab.bounding_boxes(css(".lens, .forecast")) else panic("no forecast shows")
  expect forecast.y + forecast.height <= lens.y + lens.height
}

test "a first tap on the coast leaves the tile, the lens and the hand in view, and a second rains" {
  set_time_limit(120s)
  (width, height) = each((360, 640), (390, 700), (390, 800))
  tab = open_game(screen: :phone(width, height))
  lake = Spot { row: 0, column: 4 }
  look_at(tab, lake, width, height)
  expect text(tab, ".forecast") == "Your 3 would rise as a 2." and hand(tab) == "3 5 6 7 8"
  tab.tap(css(tile_at(lake)))
  expect label(tab, "E1") == "E1 lake, watered, in reach" and hand(tab) == "2 5 6 7 8"
}

test "a first tap in the far north leaves the tile, the lens and the hand in view" {
  set_time_limit(120s)
  tab = open_game(diary: after_rains(one_row_short), screen: :phone(360, 640))
  look_at(tab, Spot { row: 8, column: 3 }, 360, 640)
}

test "on any phone, a first tap shows all that the lens has to say, and moves nothing" {
  set_time_limit(120s)
  (width, height) = each((360, 640), (375, 667), (390, 700), (430, 932), (540, 720), (640, 360))
  tab = open_game(screen: :phone(width, height))
  var seen = Set<Text>()

  // These have the longest advice, a whole map with flags, and the longest forecast.
  for diary in [Diary(1), autoplayed_to(2, 9), after_rains("5C1 6F1 7G1 8D1 3D2 7E2")] {
    switch_game(tab, diary)
    season = diary.replay().season
    for spot in all_spots.reversed() {
      sight = season.sight_at(spot) else continue
      reading = [verdict(sight), forecast(season, spot, sight, season.hand[0])]
      if reading.any(line => not seen.has(line)) { look_at(tab, spot, width, height) }
      for line in reading { seen.add(line) }
    }
  }
}

test "a win leaves the whole river in view, and the head of the report" {
  set_time_limit(120s)
  (width, height) = each((360, 640), (390, 800), (640, 360))
  tab = open_game(diary: after_rains(way_north), screen: :phone(width, height))
  tab.tap("The mountains")
  expect tab.is_focused(css(".report h2"))
  expect_in_view(tab, ".continent, .lens, .report h2", width, height)
}

test "a new year opens at the top, with its days and news in view" {
  set_time_limit(120s)
  (diary, buttons, opening) = each(
    (after_rains(way_north), ["The mountains", "Begin year 2"][..], "Year 2 of 5 14 days left"),
    (after_rains(out_of_days), ["Begin year 2"][..], "Year 2 of 5 14 days left"),
    (finished_game(3), ["Play again"][..], "Year 1 of 5 16 days left"),
    (year_2(), ["New game", "Leave"][..], "Year 1 of 5 16 days left"),
  )

  tab = open_game(diary: diary, screen: :phone(360, 640))
  for button in buttons {
    wait(1s)
    tab.tap(button)
  }

  wait(1s)
  expect text(tab, ".calendar h2") == opening and tab.bounding_box(css("main")).y == 0.0
  expect_in_view(tab, ".calendar, .news, .continent, .lens, .hand", 360, 640)
}

test "six cards leave the map and the lens in view, with a well's forecast and its news" {
  set_time_limit(120s)
  (width, height) = each((360, 640), (390, 700))
  tab = open_game(diary: after_rains("7B1 2B2", from: year_2()), screen: :phone(width, height))
  tab.tap("Shower 5")
  look_at(tab, Spot { row: 2, column: 1 }, width, height)
  expect text(tab, ".forecast").ends_with("Its well would give you the day.")
  expect tab.count(css("{tile("B2")} .well:not(.full), {tile("B3")} .well.full")) == 2
  cards = List.filled_by(6, at => ".rain-card:nth-child({at + 1})").join(", ")
  expect_in_view(tab, "{tile("B3")}, .verdict, .forecast, {cards}", width, height)

  // This is the longest news.
  tab.tap(css(tile("B3")))
  expect hand(tab) == "1 4 2 6 3 4"
  expect_in_view(tab, ".news, .continent, .lens, {cards}", width, height)
}

test "both of the sign's lines can be read, and it covers no tile" {
  set_time_limit(120s)
  tab = open_game(diary: after_rains(too_far), screen: :phone(360, 640))
  look_at(tab, Spot { row: 3, column: 3 }, 360, 640)
  expect_in_view(tab, ".sign .line:first-of-type, .sign .line:last-of-type", 360, 640)
  board = tab.bounding_box(css(".sign rect"))
  for line in tab.bounding_boxes(css(".sign .line")) {
    expect board.x < line.x and line.x + line.width < board.x + board.width
    expect board.y < line.y and line.y + line.height < board.y + board.height
  }

  // Capitals this tall are those of 12 px type.
  expect tab.bounding_boxes(css(".sign .line path:first-child")).all(letter => letter.height > 8.0)
  expect not tab.bounding_boxes(css(".tile, .undrawn")).any(place => place.overlaps(board))
}

test "no wave crosses the words on the sea" {
  set_time_limit(120s)
  tab = open_game(diary: after_rains(too_far), screen: :phone(360, 640))
  tab.tap(css(tile("D4")))
  hint = tab.bounding_box(css(".touch-hint"))
  waves = tab.bounding_boxes(css(".sea path")).filter(wave => wave.height > 0.0)

  // A wave's box begins at its crests, and its line dips under 10 of the map's 880 units.
  dip = 10.0 * tab.bounding_box(css(".continent")).height / 880.0
  expect hint.height > 0.0 and waves.size == 2 and waves.all(wave => wave.y + dip < hint.y)
}

test "an upright phone's first screen has the winds, and says that a gale is blowing" {
  set_time_limit(120s)
  (width, height) = each((360, 640), (390, 750), (412, 800))
  tab = open_game(screen: :phone(width, height))
  expect_in_view(tab, ".continent, .lens, .hand, #wind-fog", width, height)
  switch_game(tab, after_rains("7B1 6B2"))
  expect_in_view(tab, ".continent, .lens, .hand, #wind-fog, #wind-gale", width, height)
  expect text(tab, ".wind-notes p").contains("Gale Your next rain can leap over one tile.")
  tab.tap(css("#wind-gale"))
  tab.reload()
  expect tab.has_text(css(".winds .caption"), "a gale is blowing")
  expect_in_view(tab, ".continent, .lens, .hand, #wind-fog, .winds .caption", width, height)
}

test "six cards and every wind are in view with the map, its sign and the lens" {
  set_time_limit(120s)
  (width, height) = each((360, 640), (640, 360))
  tab = open_game(diary: after_rains(every_wind, from: year_2()), screen: :phone(width, height))
  expect hand(tab) == "2 4 2 3 3 4" and text(tab, ".wind strong") == "Fog ×2 | Gale | Sea breeze"
  cards = List.filled_by(6, at => ".rain-card:nth-child({at + 1})").join(", ")
  winds = "#wind-fog, #wind-gale, #wind-breeze"
  expect_in_view(tab, ".continent, .lens, {cards}, {winds}", width, height)
  expect tab.bounding_boxes(css(".sign .line path:first-child")).all(letter => letter.height > 8.0)
}

test "on a phone on its side, a first tap leaves the map, lens, days, hand and fog in view" {
  set_time_limit(120s)
  (width, height) = each((640, 360), (667, 375), (844, 390), (932, 430))
  tab = open_game(screen: :phone(width, height))
  parts = ".continent, .lens, #days, .hand, #wind-fog"
  look_at(tab, Spot { row: 0, column: 4 }, width, height)
  expect_in_view(tab, parts, width, height)
  tab.tap(css(tile("E1")))
  expect hand(tab) == "2 5 6 7 8"

  switch_game(tab, after_rains(way_north))
  look_at(tab, Spot { row: 8, column: 3 }, width, height)
  expect_in_view(tab, parts, width, height)
  expect text(tab, ".forecast")
    == "Your 4 would rise as a 2. That's your last day, so the year would go to the Dry."
}

// Games with one wind, with none, and with all three kinds, both before a gale is played and after.
fn windy_games() -> List<Diary> {
  var windy = Diary(485)
  while windy.replay().season.winds.size < 4 {
    windy = windy.with_move(choose_move(windy.replay().season))
  }

  blown = windy.with_move(:blow(:gale))
  expect Wind.all.all(wind => blown.replay().season.winds.has(wind))
  calm = after_rains("8D1").with_move(:blow(:fog))
  [Diary(1), calm, after_rains(every_wind, from: year_2()), windy, blown]
}

// All that a move is chosen by must be on the first screen, whole, and clear of the rest.
fn expect_all_in_view(tab: BrowserTab, season: Season, width: Int, height: Int) {
  var parts: List<Text> = [".continent", "#days", ".news", ".verdict", ".chart", ".forecast"]
  for place in 0..season.hand.size { parts.push(".rain-card:nth-child({place + 1})") }
  held = Wind.all.filter(wind => season.winds.has(wind))
  for wind in held { parts.push("#wind-{wind.name}") }
  if season.is_gale_blowing { parts.push(".winds .blowing") }
  expect_in_view(tab, parts.join(", "), width, height)
  expect not tab.overflows_horizontally(css("html"))

  // A fingertip can play each wind, whose name and number are on it.
  for wind in held {
    [button, name] = tab.bounding_boxes(css("#wind-{wind.name}, #wind-{wind.name} strong"))
      else panic("the wind has no name")
    expect button.width >= 44.0 and button.height >= 36.0 and holds(button, name)
  }

  expect tab.texts(css(".wind strong")) == held.map(wind => {
    count = season.winds.count(other => other == wind)
    if count == 1 { "{wind.label}" } else { "{wind.label} ×{count}" }
  })

  expect tab.bounding_boxes(css(".sign .line path:first-child")).all(letter => letter.height > 8.0)
}

fn holds(outer: BoundingBox, inner: BoundingBox) -> Bool {
  outer.x <= inner.x
    and outer.y <= inner.y
    and inner.x + inner.width <= outer.x + outer.width
    and inner.y + inner.height <= outer.y + outer.height
}

test "on any phone, all that a move is chosen by is in view together, whatever winds are held" {
  set_time_limit(120s)
  (narrowest, widest, lowest, tallest) = each((360, 540, 640, 932), (640, 932, 360, 430))
  var rng = random.new(1)
  tab = open_game(screen: :phone(narrowest, lowest))
  for diary in windy_games() {
    switch_game(tab, diary)
    drawn = List.filled_by(2, _ => {
      (narrowest + rng.below(widest - narrowest), lowest + rng.below(tallest - lowest))
    })

    for (width, height) in drawn + [(narrowest, lowest), (narrowest, tallest), (widest, lowest)] {
      tab.resize(width, height)
      expect_all_in_view(tab, diary.replay().season, width, height)
    }
  }
}
