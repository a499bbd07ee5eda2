import test_tabs { BrowserTab, css }

import ../games {
  after_rains, autoplayed_to, down_to_a_1, down_to_a_3, down_to_an_8, last_1_by_a_well,
  one_row_short, out_of_rain, year_2,
}
import ../helpers { hand, label, open_game, rain, text, tile, tile_at }
import ../rules/ink { Kind, real_kind }
import ../rules/peek
import ../rules/tile as tiles { Fate }

with test_tabs

test "one wet edge narrows the chart, and a second settles it" {
  tab = open_game()
  tab.hover(css(tile("D2")))
  expect text(tab, ".possible .kind") == "Town | Dunes | Salt pan | Stones"
  rain(tab, "8D1")
  tab.hover(css(tile("D2")))
  expect text(tab, ".verdict") == "It bleeds red, so it may be real. A second wet edge will tell."
  expect text(tab, ".possible .kind") == "Town | Salt pan | Stones"
  expect text(tab, ".forecast")
    == "If it's real, your 7 would fill every pot, earn a sea breeze and rise as a 3."
  rain(tab, "3E1")
  tab.hover(css(tile("D2")))
  expect text(tab, ".possible .kind") == "Town"
  expect text(tab, ".forecast") == "Your 2 would fill 1 pot and rise as a 1."
}

test "the lens warns of a mirage that the ink has given away" {
  tab = open_game()
  tab.hover(css(tile("G1")))
  expect text(tab, ".possible .kind") == "Stones"
  expect tab.count(css(".possible .dye-violet")) == 1 and tab.count(css(".possible .dye-red")) == 1
  expect text(tab, ".verdict").starts_with("A mirage. No real lake bleeds")
  expect text(tab, ".forecast") == "Your 3 would be gone for good."
}

fn headings(tab: BrowserTab, references: [Str]) -> List<Text> {
  references.map(reference => {
    tab.hover(css(tile(reference)))
    text(tab, ".reading h2")
  })
}

test "a false lake or forest is headed by what it is, once rain or the year's end reveals it" {
  tab = open_game()
  expect headings(tab, ["C1", "G1"]) == ["Forest", "Lake"]
  rain(tab, down_to_a_1)
  expect headings(tab, ["C1", "G1", "A2", "D1"]) == ["Dunes", "Stones", "Lake", "Lake"]
  rain(tab, "1D2")
  expect headings(tab, ["A2", "A1", "D2"]) == ["Stones", "Forest", "Maranad"]
  expect label(tab, "A2") == "A2 lake, a mirage over stones, out of reach"
}

test "the forecast warns that a last 1 would lose the year, and it does" {
  tab = open_game()
  rain(tab, down_to_a_3)
  tab.hover(css(tile("D2")))
  expect hand(tab) == "3" and text(tab, ".forecast") == "Your 3 would rise as a 1."
  rain(tab, "3D2")
  expect text(tab, ".forecast")
    == "Your 1 would be used up. That's your last rain, so the year would go to the Dry."
  rain(tab, "1D2")
  expect text(tab, ".report h2") == "The sky is empty"
}

test "the lens vouches for a town that was watered last year, and not for one that was skipped" {
  set_time_limit(120s)
  tab = open_game()

  rain(tab, out_of_rain)
  tab.click("Begin year 2")
  tab.hover(css(tile("D2")))
  expect text(tab, ".verdict") == "You watered this town last year, so it's real."
  expect text(tab, ".reading h2") == "Maranad"
    and not text(tab, "#skipped-last-year").contains("Maranad")
  tab.hover(css(tile("B2")))
  expect text(tab, ".verdict") == "You skipped this town last year, so it's a mirage."
  expect text(tab, ".reading h2") == "Kesavari"
    and text(tab, "#skipped-last-year").contains("Kesavari")
}

test "the lens calls a skipped town a mirage, though its one wet edge is innocent" {
  tab = open_game(diary: year_2())
  rain(tab, "2G1")
  tab.hover(css(tile("F2")))
  expect tab.count(css(".close-up .stain.dye-yellow")) == 1
  expect text(tab, ".verdict") == "You skipped this town last year, so it's a mirage."
  expect text(tab, ".possible .kind") == "Dunes"
  expect text(tab, ".forecast") == "Your 1 would be gone for good."
  rain(tab, "1F2")
  expect text(tab, ".news")
    == "Nilisund waited for you, and you never came. Your 1 is gone for good."
  expect text(tab, ".reading h2, .verdict") == "Nilisund | A mirage, over nothing but dunes."
}

test "the chart agrees with the verdict on last year's towns, while their ink is dry" {
  tab = open_game(diary: year_2())
  tab.hover(css(tile("B2")))
  expect text(tab, ".possible .kind") == "Town"
  tab.hover(css(tile("D2")))
  expect text(tab, ".reading h2, .verdict")
    == "Maranad | You skipped this town last year, so it's a mirage."
  expect text(tab, ".possible .kind") == "Dunes | Salt pan | Stones"
  expect text(tab, ".forecast").starts_with("That's too far.")
}

test "in later years, the lens is sure of a tile just when the player could be, and is right" {
  set_time_limit(120s)
  var fates_in_doubt = Set<Fate>()
  for year in 2..=5 {
    diary = autoplayed_to(year, year)
    (tab, season) = (open_game(diary: diary), diary.replay().season)
    for spot, truth in peek.tiles(season) {
      (kind, fate) = (truth.sketch.kind, season.land.last_year.get(spot))
      is_settled = truth.water > 0 or truth.bleeds().size == 2
      is_known_real = kind.is_real and (is_settled or fate == :watered)
      is_ink_wrong =
        truth.bleeds().any(bleed => not real_kind(truth.sketch.drawing).has_dye(bleed.dye))
      is_known_false = not kind.is_real and (is_settled or is_ink_wrong or fate == :skipped)
      tab.hover(css(tile_at(spot)))
      verdict = text(tab, ".verdict")
      expect (verdict.starts_with("A real") or verdict.ends_with("s real.")) == is_known_real
      expect verdict.contains("mirage") == is_known_false

      labels = tab.texts(css(".possible .kind"))
      charted = Kind.all.filter(other => labels.has(other.label))
      expect charted.has(kind)
      expect charted.all(other => other.is_real) == is_known_real
      expect charted.all(other => not other.is_real) == is_known_false
      expect (tab.count(css("{tile_at(spot)} .pennant")) == 1) == (fate == :watered)
      expect (tab.count(css("{tile_at(spot)} .torn-flag")) == 1) == (fate == :skipped)
      if season.refusal_at(spot) is not none { continue }

      forecast = text(tab, ".forecast")
      expect (forecast.starts_with("Your") and not forecast.contains("gone")) == is_known_real
      expect forecast.contains("gone for good") == is_known_false
      if fate is some(known) and not is_settled { fates_in_doubt.add(known) }
    }

    tab.close()
  }

  // Towns of both fates were met in reach, before their ink had settled them.
  expect fates_in_doubt.size == 2
}

fn forecast_on(tab: BrowserTab, reference: Str) -> Text {
  tab.hover(css(tile(reference)))
  text(tab, ".forecast")
}

test "the forecast says what a well would give, and the news what it gave" {
  tab = open_game(diary: year_2())
  expect hand(tab) == "2 4 5 6 7" and text(tab, "#days") == "14 days left"
  rain(tab, "7B1")
  expect text(tab, "#days") == "13 days left" and not text(tab, ".news").contains("well")
  tab.click("Drizzle 2")
  expect forecast_on(tab, "B2")
    == "Your 2 would fill 1 pot and rise as a 1. Its well would give you the day and a 4."
  rain(tab, "2B2")
  expect hand(tab) == "1 4 5 6 3 4" and text(tab, "#days") == "13 days left"
  expect text(tab, ".news").ends_with("rises again as a 1. Its well gives you the day and a 4.")
  tab.click("Shower 5")
  expect forecast_on(tab, "B3").ends_with("rise as a 2. Its well would give you the day.")
  rain(tab, "5B3")
  expect hand(tab) == "1 4 2 6 3 4" and text(tab, "#days") == "13 days left"
  expect text(tab, ".news")
    .ends_with("send you a sea breeze. Its well gives you the day, but your hand is full.")
  expect tab.count(css("#wind-breeze")) == 1
  rain(tab, "1B2")
  expect hand(tab) == "4 2 6 3 4" and text(tab, "#days") == "12 days left"
  expect not text(tab, ".news").contains("well")
}

test "a last 1 gets no warning at a well, and the year goes on" {
  tab = open_game(diary: after_rains(last_1_by_a_well, from: year_2()))
  expect hand(tab) == "1" and text(tab, "#days") == "6 days left"
  expect forecast_on(tab, "A1").ends_with("That's your last rain, so the year would go to the Dry.")
  expect forecast_on(tab, "B2")
    == "Your 1 would fill 1 pot and be used up. Its well would give you the day and a 4."
  rain(tab, "1B2")
  expect hand(tab) == "4" and text(tab, "#days") == "6 days left"
  expect tab.attribute("Shower 4", "aria-pressed") == "true"
}

const last_day_warning = " That's your last day, so the year would go to the Dry."

test "the forecast warns of the last day, and not of the day before" {
  tab = open_game(diary: after_rains(one_row_short))
  expect text(tab, "#days") == "2 days left"
  for reference in ["D9", "C8", "A1"] { expect not forecast_on(tab, reference).contains("last") }
  rain(tab, "7D9")
  expect forecast_on(tab, "D9") == "Your 4 would rise as a 2.{last_day_warning}"
}

test "the last day gets no warning at a well, and the year goes on" {
  moves = "7D1 6D1 5D1 4D1 6C2 5C2 4C2 3C2 5C2 4C2 3C2 4C2 3C2"
  tab = open_game(diary: after_rains(moves, from: year_2()))
  expect hand(tab) == "2 2 2 2 3" and text(tab, "#days") == "1 day left"
  expect forecast_on(tab, "C2") == "Your 2 would rise as a 1.{last_day_warning}"
  expect forecast_on(tab, "B2")
    == "Your 2 would fill 1 pot and rise as a 1. Its well would give you the day and a 4."
  rain(tab, "2B2")
  expect text(tab, "#days") == "1 day left" and tab.count(css(".report")) == 0
}

test "before the last day, a last card above 1 gets no warning over a known mirage" {
  tab = open_game(diary: after_rains(down_to_an_8))
  expect hand(tab) == "8" and text(tab, "#days") == "10 days left"
  expect forecast_on(tab, "G1") == "Your 8 would be gone for good."
  rain(tab, "8G1")
  expect text(tab, ".report h2") == "The sky is empty"
}
