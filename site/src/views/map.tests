import test_tabs { BrowserTab, css }

import ../helpers { label, open_game, open_year_2, played_to, rain, text, tile_at }
import ../rules/diary { Diary }
import ../rules/grid { Spot }
import ../rules/ink { Drawing }
import ../rules/peek

with test_tabs

const landfall = Spot { row: 0, column: 3 }

// Two games, one move old, whose tiles at this spot should look alike. Only the first is real.
fn twins(spot: Spot, drawing: Drawing) -> (Diary, Diary) {
  var real = Map<Text, Diary>()
  for seed in 0..5000 {
    diary = Diary { ..Diary(u32(seed)), moves: [:rain(0, landfall)] }
    season = diary.replay().season
    sight = season.sight_at(spot) else continue
    if sight.drawing != drawing or not season.land.is_watered(landfall) { continue }
    clues = "{season.hand[0]} {sight.bleeds.map(bleed => bleed.dye.name).join(" ")}"
    if peek.tiles(season)[spot].sketch.kind.is_real {
      real[clues] = diary
    } else if real.get(clues) is some(twin) {
      return (twin, diary)
    }
  }

  panic("no two continents have such twins")
}

const attributes: List<Text> = [
  "class", "style", "transform", "d", "opacity", "fill", "fill-opacity", "filter", "stroke",
  "stroke-width", "stroke-opacity", "stroke-dasharray", "role", "tabindex", "aria-label",
  "aria-description", "aria-disabled",
]

// A tab won't give its markup, so this asks about each element in turn.
fn markup(tab: BrowserTab, selector: Str, names: [Text] = attributes) -> List<Text> {
  var lines = names.map(name => "{selector} {name}={tab.attribute(css(selector), name) else ""}")
  children = tab.count(css("{selector} > *"))
  if children == 0 { return lines }
  used_inside = names.filter(name => tab.count(css("{selector} [{name}]")) > 0)
  for child in 1..=children {
    lines.append(markup(tab, "{selector} > :nth-child({child})", names: used_inside))
  }

  lines
}

// What the map and the lens show of one tile. A town's name is left out, as it varies by continent.
fn appearance(diary: Diary, spot: Spot) -> List<Text> {
  tab = open_game(diary: diary)
  tab.hover(css(tile_at(spot)))
  shown = markup(tab, tile_at(spot)) + markup(tab, ".close-up") + [text(tab, ".lens p, .lens li")]
  tab.close()
  shown
}

test "a mirage looks just like real land, with dry ink or with one innocent edge" {
  set_time_limit(120s)
  spot = each(Spot { row: 1, column: 3 }, Spot { row: 2, column: 3 })
  (real, mirage) = twins(spot, each(Drawing.lake, :forest, :town))
  expect appearance(real, spot) == appearance(mirage, spot)
}

table landmark(drawing: Drawing) -> Str {
  :lake   => ".pool"
  :forest => ".leaves"
  :town   => ".roof"
}

test "each tile shows its drawing, what rain has made of it, and whether it's in reach" {
  set_time_limit(120s)
  diary = played_to(1, 1, 4)
  dissolved = Diary { ..diary, moves: diary.moves + [:rain(0, Spot { row: 0, column: 2 })] }
  (tab, season) = (open_game(diary: dissolved), dissolved.replay().season)
  for spot, truth in peek.tiles(season) {
    (tile, is_real) = (tile_at(spot), truth.sketch.kind.is_real)
    is_gone = truth.water > 0 and not is_real
    expect (tab.count(css("{tile} .barren")) == 1) == is_gone
    expect (tab.count(css("{tile} .watered")) == 1) == (truth.water > 0 and is_real)
    expect (tab.count(css("{tile}.in-reach")) == 1) == (season.refusal_at(spot) is none)
    expect (tab.count(css("{tile}.far")) == 1) == (season.refusal_at(spot) == :out_of_reach)
    for drawing in Drawing.all {
      is_drawn = tab.count(css("{tile} {landmark(drawing)}")) > 0
      expect is_drawn == (drawing == truth.sketch.drawing and not is_gone)
    }
  }

  expect tab.count(css(".tile .barren")) > 0 and tab.count(css(".tile .watered")) > 0
}

test "last year's towns fly a green flag or a torn one, and a screen reader is told which" {
  tab = open_year_2()
  expect ["B2", "D2", "F2", "B1"].map(reference => label(tab, reference)) == [
    "B2 town, dry ink, under a green flag",
    "D2 town, dry ink, under a torn flag",
    "F2 town, dry ink, under a torn flag",
    "B1 town, bleeding red and yellow",
  ]

  expect tab.count(css(".tile .pennant")) == 3 and tab.count(css(".tile .torn-flag")) == 3
  expect tab.attribute(css("{helpers.tile("B2")} .pennant"), "d")
    != tab.attribute(css("{helpers.tile("D2")} .torn-flag"), "d")
}

test "a flag is over half as wide as its tile, and clear of every dye's mark" {
  set_time_limit(120s)
  tab = open_year_2()

  // This wets towns of both fates from the north, where their flags are.
  rain(tab, "7A1 6A2 5B3 4C3 4D3 3E3")
  width = tab.bounding_box(css("{helpers.tile("D2")} .ground")).width
  marks = tab.bounding_boxes(css(".tile .mark"))
  for flag in tab.bounding_boxes(css(".tile .flag")) {
    expect flag.width > width / 2.0 and not marks.any(mark => mark.overlaps(flag))
  }
}
