import test_tabs { BrowserTab, css }

import ../art/lettering { read_letters }
import ../games { after_rains, one_row_short, year_2 }
import ../helpers { open_game, rain, text }

with test_tabs

// The felt-tip and the screen reader must both give these lines, and only two lines are red.
pub fn expect_sign(tab: BrowserTab, lines: [Text]) {
  drawn = List.filled_by(tab.count(css(".sign .line")), at => {
    read_letters(tab, ".sign .line:nth-of-type({at + 1})")
  })

  expect drawn == lines.map(line => line.upper_ascii())
  expect tab.name_of(css("#mountains")) == "The mountains" + lines.map(line => ". {line}").join("")
  expect tab.count(css(".sign")) == min(1, lines.size)
  if lines.is_empty() { return }
  colors = [tab.attribute(css(".sign"), "stroke"), tab.attribute(css(".sign rect"), "fill")]
  expect colors == if lines.size == 2 { ["white", "#c4201a"] } else { ["#1d1a20", "white"] }
}

test "the sign opens at 10, and stays there when the way is by a mirage" {
  tab = open_game()
  expect_sign(tab, ["At least 10 rains away"])
  for move in ["3A1", "5A2"] {
    rain(tab, move)
    expect_sign(tab, ["At least 10 rains away"])
  }
}

test "the sign counts a step aside, and is the same after a reload" {
  tab = open_game()
  for (moves, rains) in [("3A1 2B1 1B2 5C3", 8), ("3B3 1C2 6D3", 7), ("3D4", 6)] {
    rain(tab, moves)
    expect_sign(tab, ["At least {rains} rains away"])
    tab.reload()
    expect_sign(tab, ["At least {rains} rains away"])
  }
}

test "the sign gives way to the banner, and neither shows once the year is won" {
  tab = open_game(diary: after_rains(one_row_short))
  expect text(tab, "#days") == "2 days left" and tab.count(css(".banner")) == 0
  expect_sign(tab, ["At least 2 rains away"])
  rain(tab, "7D9")
  expect read_letters(tab, ".banner g") == "RAIN HERE TO WIN"
  expect_sign(tab, [])
  tab.click("The mountains")
  expect tab.count(css(".banner")) == 0
  expect_sign(tab, [])
}

test "neither shows once the year is lost" {
  tab = open_game(diary: after_rains(one_row_short))
  rain(tab, "7D5 6D5")
  expect tab.count(css(".report")) == 1 and tab.count(css(".banner")) == 0
  expect_sign(tab, [])
}

test "the sign warns when it's more than the days, and the year goes on" {
  tab = open_game(diary: after_rains("3A1 2B1 1B2 5C3 3B3 1C2 6D3 3D3 1D3"))
  expect text(tab, "#days") == "7 days left"
  expect_sign(tab, ["At least 7 rains away"])
  for (move, days, rains) in [("7D3", 6, 7), ("3D4", 5, 6)] {
    rain(tab, move)
    expect text(tab, "#days") == "{days} days left"
    expect_sign(tab, ["At least {rains} rains away", "More than your days"])
  }
}

test "the sign falls as a gale is played, and rises when a mirage spends it" {
  tab = open_game(diary: year_2())
  expect_sign(tab, ["At least 10 rains away"])
  for (move, rains) in [("7B1", 9), ("5B2", 8), ("gale", 7), ("4C4", 8)] {
    if move == "gale" { tab.click(css("#wind-gale")) } else { rain(tab, move) }
    expect_sign(tab, ["At least {rains} rains away"])
  }
}

test "the sign turns red on the day that it's first more than the days, in a shorter year" {
  tab = open_game(diary: after_rains("7D1 6D1 5D1 4D1 6C2 5C2", from: year_2()))
  expect text(tab, "#days") == "8 days left"
  expect_sign(tab, ["At least 8 rains away"])
  rain(tab, "4C2")
  expect text(tab, "#days") == "7 days left"
  expect_sign(tab, ["At least 8 rains away", "More than your days"])
}
