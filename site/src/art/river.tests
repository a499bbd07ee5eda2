import test_tabs { css }

import ../games { after_rains, way_north }
import ../helpers { open_game, tile }
import ../rules/grid { all_spots }
import ../rules/river as rivers { Filling }

fn distance(one: Point, other: Point) -> F64 { (one.x - other.x).hypot(one.y - other.y) }

test "the river passes its towns in turn, crosses no tile, and reaches the sea if any is left" (
  is_filled: [Bool; 27],
  reaches_sea: Bool,
) {
  sites = all_spots.filter(spot => spot.is_town_site()).sorted_by(site => (-site.row, site.column))
  var river = River { fillings: [], drops_to_sea: if reaches_sea { 1 } else { 0 } }
  for at, town in sites {
    if is_filled[at] { river.fillings.push(Filling { town, pots: 1 }) }
  }

  points = course(river)
  var reached = 0
  for filling in river.fillings {
    center = shapes.center(filling.town)
    top = Point { ..center, y: center.y - 50.0 }
    reached += points[reached..].find_where(point => distance(point, top) < 1.0)
      else panic("the river missed a town")
  }

  for at in 1..points.size {
    (from, to) = (points[at - 1], points[at])
    halfway = Point { x: (from.x + to.x) / 2.0, y: (from.y + to.y) / 2.0 }
    expect all_spots.all(spot => distance(shapes.center(spot), halfway) > 43.0)
    expect 0.0 < to.x < 690.0
  }

  expect points[0].y < 126.0 and (points[points.size - 1].y > 830.0) == reaches_sea
}

test "a win rings the towns that the river filled, and shows their pots over the route"
    with test_tabs {
  set_time_limit(120s)
  tab = open_game(diary: after_rains(way_north))
  expect tab.count(css(".river")) == 0
  tab.click("The mountains")
  expect tab.count(css(".river ~ .route ~ .river-pots .pot.full")) == 9
  moats = tab.bounding_boxes(css(".water .moat"))
  expect moats.size == 3
  for at, town in ["D4", "B3", "B2"] {
    (moat, pots) = (moats[at], tab.bounding_boxes(css("{tile(town)} .pot.full")))
    expect pots.size == 3 and pots.all(pot => pot.overlaps(moat))
    expect tab.bounding_boxes(css(".river-pots .pot"))[3 * at..3 * at + 3] == pots
  }

  stream = tab.bounding_box(css(".water .stream"))
  expect stream.overlaps(tab.bounding_box(css(".range")))

  // These boxes leave out the strokes' width, so the stream ends just where its last moat begins.
  expect (stream.y + stream.height - moats[2].y).abs() < 3.0
}
