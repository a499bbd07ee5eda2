// The line of news, which says what just happened, or why it couldn't.
import ../rules/cards { Card, drops_kept, risen }
import ../rules/grid { Spot }
import ../rules/ink { Drawing, Kind }
import ../rules/season { Refusal, Season }
import ../rules/wells { WellGift, well_card }
import ../rules/winds { Wind }
import ./names
import ./phrases { with_article }

// What to do next, for when there's no news.
pub fn advice(season: Season) -> Text {
  if season.reaches_mountains() {
    return "The mountains are in reach. Rain on them to win the year."
  }

  if season.land.rows_crossed() > 0 {
    return "Pick a card, and rain next to land that you've watered."
  }

  cunning = season.dry.cunning
  if cunning != :careless { return "The Dry has learned something. {cunning.trick}" }
  "You are the monsoon, bound for the mountains. Pick a card and rain on the coast, but check the ink first."
}

pub fn downpour(card: Card, kind: Kind, drawing: Drawing) -> Text {
  if not kind.is_real {
    return "The {drawing.name} was a mirage. Your {card} is gone for good."
  }

  weaker = risen(card, kind) else return "The {drawing.name} is real, and keeps the whole drop."
  "The {drawing.name} is real. It keeps {drops_kept(card, kind)}, and your {card} rises again as {with_article(weaker)}."
}

pub fn wind_sent(earned: Wind?) -> Text {
  if earned is some(sent) { " Its people send you a {sent.label.lower_ascii()}." } else { "" }
}

pub fn well_gave(given: WellGift) -> Text {
  match given {
    :day => " Its well gives you the day, but your hand is full."
    :day_and_card => " Its well gives you the day and a {well_card}."
  }
}

pub fn skipped_town(seed: u32, site: Spot, card: Card) -> Text {
  "{names.town(seed, site)} waited for you, and you never came. Your {card} is gone for good."
}

pub table wind(blown: Wind) -> Str {
  :fog    => "Fog rolls in, and the ink begins to creep."
  :gale   => "A gale is blowing. Your next rain can leap over one tile."
  :breeze => "A sea breeze swells your clouds."
}

pub table refusal(why: Refusal) -> Str {
  :season_over     => "This season is over."
  :season_not_over => "This season isn't over yet."
  :not_held        => "You aren't holding that card."
  :out_of_reach    => "That's too far. Rain on the coast, or next to land that you've watered."
  :dissolved       => "There's nothing there to rain on."
  :wasted_wind     => "That wind would change nothing now, so you keep it."
}

pub const overtaken = "The game has moved on in another tab. This is how it stands now."
