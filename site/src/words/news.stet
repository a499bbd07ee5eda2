// The line of news, which says what just happened, or why it couldn't.
import ../rules/cards { Card, drops_kept, risen }
import ../rules/game { Game, Move }
import ../rules/grid { Spot }
import ../rules/ink { Drawing, Kind }
import ../rules/season { Refusal, Season }
import ../rules/tile { Sight }
import ../rules/wells { WellGift, well_card, well_gift }
import ../rules/winds { Wind, wind_earned }
import ./names
import ./phrases { with_article }

// What to do next, for when there's no news.
pub fn advice(season: Season) -> Text {
  if season.reaches_mountains() {
    return "The mountains are in reach. Rain on them to win the year."
  }

  if season.land.rows_crossed() > 0 {
    return "Pick a card, and rain next to land that you've watered."
  }

  cunning = season.dry.cunning
  if cunning != :careless { return "The Dry has learned something. {cunning.trick}" }
  "You are the monsoon, bound for the mountains. Pick a card and rain on the coast, but check the ink first."
}

// What a move did. One that wins or begins a year is left to the report, or to the advice.
pub fn of_move(before: Game, move: Move, after: Season) -> Text? {
  match move {
    :rain(place, spot) => of_rain(before, before.season.hand[place], spot, after)
    :blow(wind) => of_wind(wind)
    :mountains | :next_year => none
  }
}

// What became of the card, and then any wind that it earned, and what any well gave.
fn of_rain(before: Game, card: Card, spot: Spot, after: Season) -> Text {
  sight = before.season.sight_at(spot) else panic("rain falls only on a laid tile")
  kind = after.sight_at(spot)?.revealed else panic("rain reveals its tile")
  if not kind.is_real {
    return "{of_mirage(before.seed, spot, sight)} Your {card} is gone for good."
  }

  var sentences: List<Text> = [of_real_land(card, kind, sight.drawing)]
  if wind_earned(spot, kind, sight.water, card) is some(wind) {
    sentences.push("Its people send you a {wind.label.lower_ascii()}.")
  }

  if sight.well == :full {
    sentences.push(of_well(well_gift(before.season.hand.size, card)))
  }

  sentences.join(" ")
}

fn of_mirage(seed: u32, spot: Spot, sight: Sight) -> Text {
  if sight.last_year == :skipped {
    "{names.town(seed, spot)} waited for you, and you never came."
  } else {
    "The {sight.drawing.name} was a mirage."
  }
}

fn of_real_land(card: Card, kind: Kind, drawing: Drawing) -> Text {
  weaker = risen(card, kind) else return "The {drawing.name} is real, and keeps the whole drop."
  "The {drawing.name} is real. It keeps {drops_kept(card, kind)}, and your {card} rises again as {with_article(weaker)}."
}

fn of_well(gift: WellGift) -> Text {
  match gift {
    :day => "Its well gives you the day, but your hand is full."
    :day_and_card => "Its well gives you the day and a {well_card}."
  }
}

table of_wind(blown: Wind) -> Str {
  :fog    => "Fog rolls in, and the ink begins to creep."
  :gale   => "A gale is blowing. Your next rain can leap over one tile."
  :breeze => "A sea breeze swells your clouds."
}

pub table refusal(why: Refusal) -> Str {
  :season_over     => "This season is over."
  :season_not_over => "This season isn't over yet."
  :not_held        => "You aren't holding that card."
  :out_of_reach    => "That's too far. Rain on the coast, or next to land that you've watered."
  :dissolved       => "There's nothing there to rain on."
  :wasted_wind     => "That wind would change nothing now, so you keep it."
}

pub const overtaken = "The game has moved on in another tab. This is how it stands now."
