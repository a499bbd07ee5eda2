// Where layout.css puts each part of the page. phone.tests has what must fit on a phone's screen.
import test_tabs { BoundingBox, BrowserTab, css }

import ./games { after_rains, down_to_an_8 }
import ./helpers { open_game, rain }

with test_tabs

const parts: List<Text> = [
  "h1", ".calendar", ".news", ".report", ".continent", ".lens", ".hand", ".winds", ".wind-notes",
  ".almanac", ".toolbar",
]

fn box(tab: BrowserTab, part: Str) -> BoundingBox { tab.bounding_box(css(part)) }

// The parts that show, from the top, but for these. None may begin above the middle of the last.
fn column(tab: BrowserTab, without: [Str]) -> Text {
  shown = parts.filter(part => not without.has(part) and tab.is_visible(css(part)))
  stacked = shown.map(part => (part, box(tab, part))).sorted_by(((_, place)) => place.y)
  for at in 1..stacked.size {
    (above, below) = (stacked[at - 1].1, stacked[at].1)
    expect above.y + above.height / 2.0 < below.y
  }

  stacked.map(((part, _)) => part).join(" ")
}

fn is_beside_map(tab: BrowserTab, column_of_parts: Str) -> Bool {
  map = box(tab, ".continent")
  column_of_parts.split(' ').list().all(part => box(tab, part).x > map.x + map.width)
}

test "a tablet has the map at the left, and the rest in one column beside it" {
  set_time_limit(120s)
  tab = open_game(diary: after_rains(down_to_an_8))
  tab.resize(820, 1100)
  in_play = column(tab, [".continent"])
  expect in_play == "h1 .calendar .news .lens .hand .winds .almanac .toolbar"
  expect is_beside_map(tab, in_play)
  rain(tab, "8G1")
  at_end = column(tab, [".continent"])
  expect at_end == "h1 .calendar .report .lens .almanac .toolbar" and is_beside_map(tab, at_end)
}

fn shares_top_line(tab: BrowserTab) -> Bool {
  (title, days) = (box(tab, "h1"), box(tab, ".calendar"))
  title.x + title.width < days.x and title.y <= days.y + days.height / 2.0 <= title.y + title.height
}

test "an upright phone has the title and the days on its top line, and the rest under them" {
  set_time_limit(120s)
  tab = open_game(diary: after_rains(down_to_an_8))
  tab.resize(390, 750)
  expect shares_top_line(tab)
  expect column(tab, [".calendar"])
    == "h1 .news .continent .lens .hand .winds .wind-notes .almanac .toolbar"
  rain(tab, "8G1")
  expect shares_top_line(tab)
  expect column(tab, [".calendar"]) == "h1 .continent .lens .report .almanac .toolbar"
}
