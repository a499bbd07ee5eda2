// What the page says about the game.
import ./rules/cards { Card, drops_kept, risen }
import ./rules/grid { Spot }
import ./rules/ink { Drawing, Kind }
import ./rules/season { Refusal, Season }
import ./rules/tile { Sight }

// A map reference, such as C1 for the third tile of the coast.
pub fn reference(spot: Spot) -> Text { "{Char("ABCDEFG"[spot.column])}{spot.row + 1}" }

// All that the drawing of a tile shows, for a screen reader.
pub fn tile_label(spot: Spot, sight: Sight) -> Text {
  start = "{reference(spot)} {sight.drawing.name}"
  if sight.revealed is some(kind) {
    if not kind.is_real { return "{start}, a mirage over {kind.label.lower_ascii()}" }
    return "{start}, {if sight.water > 0 { "watered" } else { "real" }}"
  }

  if sight.bleeds.is_empty() { return "{start}, dry ink" }
  "{start}, bleeding {sight.bleeds.map(bleed => bleed.dye.name).join(" and ")}"
}

// What to do next, for when there's no news.
pub fn advice(season: Season) -> Text {
  if season.is_over() { return refusal(:season_over) }
  if season.reaches_mountains() {
    return "The mountains are in reach. Rain on them to win the year."
  }

  if season.land.rows_crossed() > 0 {
    return "Pick a card, and rain next to land that you've watered."
  }

  "You are the monsoon, bound for the mountains. Pick a card and rain on the coast, but check the ink first."
}

pub fn downpour(card: Card, kind: Kind, drawing: Drawing) -> Text {
  if not kind.is_real {
    return "The {drawing.name} was a mirage. Your {card} is gone for good."
  }

  weaker = risen(card, kind) else return "The {drawing.name} is real, and keeps the whole drop."
  "The {drawing.name} is real. It keeps {drops_kept(card, kind)}, and your {card} rises again as {with_article(weaker)}."
}

fn with_article(card: Card) -> Text {
  if card == 8 { "an 8" } else { "a {card}" }
}

pub table refusal(why: Refusal) -> Str {
  :season_over     => "This season is over."
  :season_not_over => "This season isn't over yet."
  :no_such_card    => "You aren't holding that card."
  :out_of_reach    => "That's too far. Rain on the coast, or next to land that you've watered."
  :dissolved       => "There's nothing there to rain on."
  :wasted_wind     => "That wind would change nothing now, so you keep it."
}
