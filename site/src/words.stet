// What the page says about the game.
import ./names
import ./rules/cards { Card, drops_kept, pots_in_town, risen }
import ./rules/grid { Spot }
import ./rules/ink { Drawing, Kind, real_kind }
import ./rules/season { Refusal, Season }
import ./rules/tile { Sight }
import ./rules/wells { WellGift, well_card, well_gift }
import ./rules/winds { Wind, wind_sent_from }

// A map reference, such as C1 for the third tile of the coast.
pub fn reference(spot: Spot) -> Text { "{Char("ABCDEFG"[spot.column])}{spot.row + 1}" }

// All that the drawing of a tile shows, for a screen reader.
pub fn tile_label(spot: Spot, sight: Sight, is_in_reach: Bool) -> Text {
  reach = if is_in_reach { "in reach" } else { "out of reach" }
  "{reference(spot)} {sight.drawing.name}, {condition(sight)}{flag_and_well(sight)}, {reach}"
}

fn flag_and_well(sight: Sight) -> Text {
  well = match sight.well {
    some(:full) => ", with a full well"
    some(:used) => ", with an empty well"
    none => ""
  }

  match sight.last_year {
    some(:watered) => ", under a green flag{well}"
    some(:skipped) => ", under a torn flag"
    none => ""
  }
}

fn condition(sight: Sight) -> Text {
  if sight.revealed is some(kind) {
    if not kind.is_real { return "a mirage over {kind.label.lower_ascii()}" }
    if sight.water == 0 { return "real" }
    if kind != :town { return "watered" }
    return "watered, {min(sight.water, pots_in_town)} of {pots_in_town} pots full"
  }

  if sight.bleeds.is_empty() { "dry ink" } else { "bleeding {dyes(sight)}" }
}

// What the sign on the mountains says.
pub data Sign { distance: Text, warning: Text? }

pub fn sign(rains: Int, days_left: Int) -> Sign {
  Sign {
    distance: "At least {rains} rains away",
    warning: if rains > days_left { "More than your days" } else { none },
  }
}

pub fn Sign.lines(self) -> List<Text> {
  if @warning is some(warning) { [@distance, warning] } else { [@distance] }
}

pub fn mountains_label(shown: Sign?) -> Text {
  (["The mountains"] + (shown?.lines() else [])).join(". ")
}

// What to do next, for when there's no news.
pub fn advice(season: Season) -> Text {
  if season.reaches_mountains() {
    return "The mountains are in reach. Rain on them to win the year."
  }

  if season.land.rows_crossed() > 0 {
    return "Pick a card, and rain next to land that you've watered."
  }

  cunning = season.dry.cunning
  if cunning != :careless { return "The Dry has learned something. {cunning.trick}" }
  "You are the monsoon, bound for the mountains. Pick a card and rain on the coast, but check the ink first."
}

pub fn downpour(card: Card, kind: Kind, drawing: Drawing) -> Text {
  if not kind.is_real {
    return "The {drawing.name} was a mirage. Your {card} is gone for good."
  }

  weaker = risen(card, kind) else return "The {drawing.name} is real, and keeps the whole drop."
  "The {drawing.name} is real. It keeps {drops_kept(card, kind)}, and your {card} rises again as {with_article(weaker)}."
}

pub fn wind_sent(earned: Wind?) -> Text {
  if earned is some(sent) { " Its people send you a {sent.label.lower_ascii()}." } else { "" }
}

pub fn well_gave(given: WellGift) -> Text {
  match given {
    :day => " Its well gives you the day, but your hand is full."
    :day_and_card => " Its well gives you the day and a {well_card}."
  }
}

pub fn skipped_town(seed: u32, site: Spot, card: Card) -> Text {
  "{names.town(seed, site)} waited for you, and you never came. Your {card} is gone for good."
}

fn with_article(card: Card) -> Text {
  if card == 8 { "an 8" } else { "a {card}" }
}

pub table refusal(why: Refusal) -> Str {
  :season_over     => "This season is over."
  :season_not_over => "This season isn't over yet."
  :not_held        => "You aren't holding that card."
  :out_of_reach    => "That's too far. Rain on the coast, or next to land that you've watered."
  :dissolved       => "There's nothing there to rain on."
  :wasted_wind     => "That wind would change nothing now, so you keep it."
}

pub const overtaken = "The game has moved on in another tab. This is how it stands now."

pub fn place_name(seed: u32, spot: Spot, sight: Sight) -> Text {
  if sight.drawing == :town { return names.town(seed, spot) }
  (sight.revealed else real_kind(sight.drawing)).label
}

// What can be concluded about a tile.
pub fn verdict(sight: Sight) -> Text {
  drawing = sight.drawing.name
  if sight.revealed is some(kind) {
    if kind.is_real { return "A real {drawing}." }
    return "A mirage, over nothing but {kind.label.lower_ascii()}."
  }

  if sight.last_year == :watered { return "You watered this town last year, so it's real." }
  if sight.last_year == :skipped { return "You skipped this town last year, so it's a mirage." }
  if not sight.could_be(real_kind(sight.drawing)) {
    return "A mirage. No real {drawing} bleeds {dyes(sight)}."
  }

  match sight.bleeds.size {
    0 => "The ink is dry. Rain beside it to wet an edge."
    1 => "It bleeds {dyes(sight)}, so it may be real. A second wet edge will tell."
    else => "It bleeds {dyes(sight)}. This {drawing} is real."
  }
}

fn dyes(sight: Sight) -> Text { sight.bleeds.map(bleed => bleed.dye.name).join(" and ") }

// What the chosen card would do here, as far as the player can know.
pub fn forecast(season: Season, spot: Spot, sight: Sight, chosen: Card?) -> Text {
  if season.refusal_at(spot) is some(why) { return refusal(why) }
  card = chosen else return refusal(:not_held)
  effect = card_effect(spot, sight, card)
  if sight.well == :full {
    return match well_gift(season.hand.size, card) {
      :day => "{effect} Its well would give you the day."
      :day_and_card => "{effect} Its well would give you the day and a {well_card}."
    }
  }

  if season.hand != [1] and season.days_left > 1 { return effect }
  last = if season.hand == [1] { "rain" } else { "day" }
  "{effect} That's your last {last}, so the year would go to the Dry."
}

// This takes the place of the tile's forecast while the mountains have the ring.
pub fn mountains_forecast(season: Season) -> Text {
  if season.is_over() { return refusal(:season_over) }
  outlook = if season.reaches_mountains() {
    "Rain there would win the year."
  } else {
    "They're still too far."
  }

  "You're aiming at the mountains. {outlook}"
}

fn card_effect(spot: Spot, sight: Sight, card: Card) -> Text {
  hoped_for = real_kind(sight.drawing)
  if not sight.could_be(hoped_for) { return "Your {card} would be gone for good." }

  is_sure = sight.possibilities().size == 1
  start = if is_sure { "Your {card}" } else { "If it's real, your {card}" }
  rise = if risen(card, hoped_for) is some(weaker) {
    "rise as {with_article(weaker)}"
  } else {
    "be used up"
  }

  empty_pots = pots_in_town - sight.water
  if sight.drawing != :town or empty_pots <= 0 { return "{start} would {rise}." }

  filled = drops_kept(card, :town)
  if filled < empty_pots {
    return "{start} would fill {filled.with_noun("pot", "pots")} and {rise}."
  }

  "{start} would fill every pot, earn a {wind_sent_from(spot).label.lower_ascii()} and {rise}."
}

pub table wind(blown: Wind) -> Str {
  :fog    => "Fog rolls in, and the ink begins to creep."
  :gale   => "A gale is blowing. Your next rain can leap over one tile."
  :breeze => "A sea breeze swells your clouds."
}
