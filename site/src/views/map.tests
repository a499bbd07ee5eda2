import test_tabs { BrowserTab, css }

import ../games { after_rains, autoplayed_to, last_1_by_a_well, out_of_rain, way_north, year_2 }
import ../helpers { hand, label, open_game, rain, switch_game, text, tile, tile_at }
import ../rules/diary { Diary }
import ../rules/grid { Spot }
import ../rules/ink { Drawing }
import ../rules/peek

with test_tabs

const landfall = Spot { row: 0, column: 3 }

// Two games, one move old, whose tiles at this spot should look alike. Only the first is real.
fn twins(spot: Spot, drawing: Drawing) -> (Diary, Diary) {
  var real = Map<Text, Diary>()
  for seed in 0..5000 {
    diary = Diary(u32(seed)).with_move(:rain(0, landfall))
    season = diary.replay().season
    sight = season.sight_at(spot) else continue
    if sight.drawing != drawing or not season.land.is_watered(landfall) { continue }
    clues = "{season.hand[0]} {sight.bleeds.map(bleed => bleed.dye.name).join(" ")}"
    if peek.tiles(season)[spot].sketch.kind.is_real {
      real[clues] = diary
    } else if real.get(clues) is some(twin) {
      return (twin, diary)
    }
  }

  panic("no two continents have such twins")
}

const attributes: List<Text> = [
  "class", "style", "transform", "d", "opacity", "fill", "fill-opacity", "filter", "stroke",
  "stroke-width", "stroke-opacity", "stroke-dasharray", "role", "tabindex", "aria-label",
  "aria-description", "aria-disabled",
]

// A tab won't give its markup, so this asks about each element in turn.
fn markup(tab: BrowserTab, selector: Str, names: [Text] = attributes) -> List<Text> {
  var lines = names.map(name => "{selector} {name}={tab.attribute(css(selector), name) else ""}")
  children = tab.count(css("{selector} > *"))
  if children == 0 { return lines }
  used_inside = names.filter(name => tab.count(css("{selector} [{name}]")) > 0)
  for child in 1..=children {
    lines.append(markup(tab, "{selector} > :nth-child({child})", names: used_inside))
  }

  lines
}

// What the map and the lens show of one tile. A town's name is left out, as it varies by continent.
fn appearance(diary: Diary, spot: Spot) -> List<Text> {
  tab = open_game(diary: diary)
  tab.hover(css(tile_at(spot)))
  shown = markup(tab, tile_at(spot)) + markup(tab, ".close-up") + [text(tab, ".lens p, .lens li")]
  tab.close()
  shown
}

test "a mirage looks just like real land, with dry ink or with one innocent edge" {
  set_time_limit(120s)
  spot = each(Spot { row: 1, column: 3 }, Spot { row: 2, column: 3 })
  (real, mirage) = twins(spot, each(Drawing.lake, :forest, :town))
  expect appearance(real, spot) == appearance(mirage, spot)
}

table landmark(drawing: Drawing) -> Str {
  :lake   => ".pool"
  :forest => ".leaves"
  :town   => ".roof"
}

test "each tile shows its drawing, what rain has made of it, and whether it's in reach" {
  set_time_limit(120s)
  diary = autoplayed_to(1, 4)
  dissolved = diary.with_move(:rain(0, Spot { row: 0, column: 2 }))
  (tab, season) = (open_game(diary: dissolved), dissolved.replay().season)
  for spot, truth in peek.tiles(season) {
    (tile, is_real) = (tile_at(spot), truth.sketch.kind.is_real)
    is_gone = truth.water > 0 and not is_real
    expect (tab.count(css("{tile} .barren")) == 1) == is_gone
    expect (tab.count(css("{tile} .watered")) == 1) == (truth.water > 0 and is_real)
    expect (tab.count(css("{tile}.in-reach")) == 1) == (season.refusal_at(spot) is none)
    expect (tab.count(css("{tile}.far")) == 1) == (season.refusal_at(spot) == :out_of_reach)
    for drawing in Drawing.all {
      is_drawn = tab.count(css("{tile} {landmark(drawing)}")) > 0
      expect is_drawn == (drawing == truth.sketch.drawing and not is_gone)
    }
  }

  expect tab.count(css(".tile .barren")) > 0 and tab.count(css(".tile .watered")) > 0
}

test "last year's towns fly a green flag or a torn one, and a screen reader is told which" {
  tab = open_game(diary: year_2())
  expect ["B2", "D2", "F2", "B1"].map(reference => label(tab, reference)) == [
    "B2 town, dry ink, under a green flag, with a full well, out of reach",
    "D2 town, dry ink, under a torn flag, out of reach",
    "F2 town, dry ink, under a torn flag, out of reach",
    "B1 town, bleeding red and yellow, in reach",
  ]

  expect tab.count(css(".tile .pennant")) == 3 and tab.count(css(".tile .torn-flag")) == 3
  expect tab.attribute(css("{tile("B2")} .pennant"), "d")
    != tab.attribute(css("{tile("D2")} .torn-flag"), "d")
}

test "a flag is over half as wide as its tile, and clear of every dye's mark" {
  set_time_limit(120s)
  tab = open_game(diary: year_2())

  // This wets towns of both fates from the north, where their flags are.
  rain(tab, "7A1 6A2 5B3 4C3 4D3 3E3")
  width = tab.bounding_box(css("{tile("D2")} .ground")).width
  marks = tab.bounding_boxes(css(".tile .mark"))
  for flag in tab.bounding_boxes(css(".tile .flag")) {
    expect flag.width > width / 2.0 and not marks.any(mark => mark.overlaps(flag))
  }
}

test "a well is full until it's used, on the map, in the lens and to a screen reader" {
  tab = open_game(diary: year_2())
  expect tab.count(css(".tile .well")) == 3 and tab.count(css(".tile .well.full")) == 3
  rain(tab, "7B1 2B2")
  expect label(tab, "B2")
    == "B2 town, watered, 1 of 3 pots full, under a green flag, with an empty well, in reach"
  expect label(tab, "B3").ends_with("under a green flag, with a full well, in reach")
  for (reference, wells, full_wells) in [("B1", 0, 0), ("B2", 1, 0), ("B3", 1, 1)] {
    tab.hover(css(tile(reference)))
    for drawing in [tile(reference), ".close-up"] {
      expect tab.count(css("{drawing} .well")) == wells
      expect tab.count(css("{drawing} .well.full")) == full_wells
    }
  }
}

test "a town that wasn't filled again keeps its green flag, and loses its well" {
  tab = open_game(diary: after_rains(last_1_by_a_well + " 1B2 4A1 2A1 1A1", from: year_2()))
  expect text(tab, ".report h2, #wells") == "The sky is empty | Beludal"
  tab.click("Begin year 3")
  expect hand(tab) == "2 3 3 4 7" and text(tab, "#days") == "13 days left"
  expect tab.count(css(".tile .well")) == 1
    and label(tab, "B1").ends_with("with a full well, in reach")
  expect label(tab, "B2").ends_with("under a green flag, out of reach")
  for skipped in ["B3", "D3"] {
    expect label(tab, skipped).ends_with("under a torn flag, out of reach")
  }
}

test "a well is nearly a third as wide as its tile, and clear of every flag, pot and dye's mark" {
  set_time_limit(120s)

  // This wets B3 from the east and south-east, and D3 from the west and south-west.
  tab = open_game(diary: after_rains("7B1 2B2 5C3 4C2", from: year_2()))
  width = tab.bounding_box(css("{tile("D3")} .ground")).width
  others = tab.bounding_boxes(css(".tile :is(.flag, .pot, .mark)"))
  wells = tab.bounding_boxes(css(".tile .well"))
  for well in wells {
    expect well.width > 0.3 * width and not others.any(other => other.overlaps(well))
  }

  marks = tab.bounding_boxes(css(".tile .mark"))
  for pot in tab.bounding_boxes(css(".beside-well .pot")) {
    expect not marks.any(mark => mark.overlaps(pot))
  }

  expect wells.size == 4
}

test "a screen reader is told which tiles are in reach" {
  tab = open_game()
  rain(tab, "8D1")
  expect label(tab, "D2") == "D2 town, bleeding red, in reach"
  expect label(tab, "E2") == "E2 forest, dry ink, out of reach"
}

test "a screen reader is told a town's full pots, with those that the river filled" {
  tab = open_game(diary: after_rains(way_north))
  expect label(tab, "B2") == "B2 town, watered, 1 of 3 pots full, in reach"
  expect label(tab, "D3") == "D3 town, watered, 3 of 3 pots full, in reach"
  tab.click("The mountains")
  expect label(tab, "B2") == "B2 town, watered, 3 of 3 pots full, out of reach"
  expect tab.count(css(`.tile[aria-label$=", out of reach"]`)) == 63
}

// Everything about a tile that its drawing changes with, as the number of parts that show it.
fn drawn(tab: BrowserTab, tile: Str) -> List<Int> {
  [
    ".in-reach", " .watered", " .barren", " .pot.full", " .pennant", " .torn-flag", " .well.full",
    " .well",
  ].map(part => tab.count(css("{tile}{part}")))
}

// The same, from its label.
fn heard(said: Str) -> List<Int> {
  says = [", in reach", "watered", "a mirage", "green flag", "torn flag", "full well", " well"].map(
    words => if said.contains(words) { 1 } else { 0 }
  )
  pots = [1, 2, 3].first_where(full => said.contains(" {full} of 3 pots full")) else 0
  says[..3] + [pots] + says[3..]
}

test "each tile's label says what its drawing shows, and whether rain can fall there" {
  set_time_limit(120s)
  tab = open_game()
  gale = after_rains("7B1 5B2 6B3 2D1 4D2", from: year_2())
  var met = Set<Int>()
  for diary in [
    gale.with_move(:blow(:gale)),
    after_rains(out_of_rain),
    after_rains(way_north).with_move(:mountains),
    after_rains("5B1 3B2"),
    autoplayed_to(1, 6, from: Diary(2)),
    autoplayed_to(4, 5, from: Diary(3)),
  ] {
    switch_game(tab, diary)
    season = diary.replay().season
    for spot, _ in peek.tiles(season) {
      said = tab.name_of(css(tile_at(spot)))
      expect heard(said) == drawn(tab, tile_at(spot))
      expect said.contains("pots") == (heard(said)[3] > 0)
      met.add(heard(said)[3])

      var after = copy season
      _ = after.rain(0, spot) catch _ {}
      expect said.ends_with(if after == season { ", out of reach" } else { ", in reach" })
    }
  }

  // Towns were met with each number of full pots.
  expect met.size == 4
}
