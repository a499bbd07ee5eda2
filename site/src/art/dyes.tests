import colors
import math { tau }
import test_tabs { css }

import ../games { autoplayed_to }
import ../helpers { open_game, tile_at }
import ../rules/grid { Side }
import ../rules/peek

const felt: Str = embed "../../felt.css"

// Where a dye's color lies on Oklab's color wheel, in degrees.
fn hue(dye: Dye, property: Str) -> F64? {
  rule = (try felt.cut_text(".dye-{dye.name} \{").1).cut('}').0
  color = try colors.parse((try rule.cut_text("{property}: ").1).cut(';').0)
  (_, a, b) = color.to_oklab()
  is_gray = a.hypot(b) < 0.08
  if is_gray { none } else { (-b).atan2(-a) * 360.0 / tau + 180.0 }
}

test "each dye has the color that it's named for" {
  (dye, from, to) = each(
    (Dye.red, 10.0, 40.0),
    (Dye.yellow, 80.0, 115.0),
    (Dye.blue, 225.0, 270.0),
    (Dye.violet, 290.0, 325.0),
  )

  expect hue(dye, each("--dye", "--deep")) is some(degrees) and from < degrees < to
}

test "the chart gives each kind its two dyes, and each dye a mark of its own" with test_tabs {
  tab = open_game()
  var rows = List<Text>(), marks = Set<(Text, Text)>()
  for group in 1..=2 {
    for line in 1..=3 {
      half = ".chart > :nth-child({group})"
      row = "{half} li:nth-child({line})"
      var words = tab.texts(css("{half} h3, {row} .kind"))
      for place in 1..=2 {
        swatch = "{row} > :nth-child({place})"
        dye = tab.name_of(css(swatch))
        marks.add((dye, tab.attribute(css("{swatch}.dye-{dye} .mark"), "d") else ""))
        words.push(dye)
      }

      rows.push(words.join(" ").lower_ascii())
    }
  }

  expect rows == [
    "real lake violet blue", "real forest blue yellow", "real town yellow red",
    "mirage dunes violet yellow", "mirage salt pan blue red", "mirage stones violet red",
  ]

  expect marks.size == 4 and Set.of(Dye.all.map(dye => mark(dye))).size == 4
  for dye in Dye.all { expect marks.has((dye.name, mark(dye))) }
}

// Angles run clockwise from the east.
table degrees(side: Side) -> Int {
  :east       => 0
  :south_east => 60
  :south_west => 120
  :west       => 180
  :north_west => 240
  :north_east => 300
}

test "each wet edge has its true dye's stain, line and mark, on the map and in the lens"
    with test_tabs {
  set_time_limit(120s)
  diary = autoplayed_to(each(1, 5), 6)
  tab = open_game(diary: diary)
  var seen = Set<Dye>()
  for spot, tile in peek.tiles(diary.replay().season) {
    tab.hover(css(tile_at(spot)))
    for drawing in [tile_at(spot), ".close-up"] {
      expect tab.count(css("{drawing} :is(.stain, .wet, .mark)")) == 3 * tile.bleeds().size
      for bleed in tile.bleeds() {
        (dyed, turn) = ("{drawing} .dye-{bleed.dye.name}", "rotate({degrees(bleed.side)})")
        expect tab.attribute(css("{dyed}.stain"), "transform") == turn
        expect tab.attribute(css("{dyed}.wet"), "d") == shapes.edge(spot, bleed.side)
        expect tab.count(css("{dyed}.mark[transform^='{turn}'][d='{mark(bleed.dye)}']")) == 1
        seen.add(bleed.dye)
      }
    }
  }

  expect seen.size == 4
}
