// What the lens says of a tile: its name, a verdict on it, and a forecast for rain there.
import ../rules/cards { Card, drops_kept, pots_in_town, risen }
import ../rules/grid { Spot }
import ../rules/ink { real_kind }
import ../rules/season { Season }
import ../rules/tile { Sight }
import ../rules/wells { well_card, well_gift }
import ../rules/winds { wind_sent_from }
import ./names
import ./news { refusal }
import ./phrases { dyes, with_article }

pub fn place_name(seed: u32, spot: Spot, sight: Sight) -> Text {
  if sight.drawing == :town { return names.town(seed, spot) }
  (sight.revealed else real_kind(sight.drawing)).label
}

// What can be concluded about a tile.
pub fn verdict(sight: Sight) -> Text {
  drawing = sight.drawing.name
  if sight.revealed is some(kind) {
    if kind.is_real { return "A real {drawing}." }
    return "A mirage, over nothing but {kind.label.lower_ascii()}."
  }

  if sight.last_year == :watered { return "You watered this town last year, so it's real." }
  if sight.last_year == :skipped { return "You skipped this town last year, so it's a mirage." }
  if not sight.could_be(real_kind(sight.drawing)) {
    return "A mirage. No real {drawing} bleeds {dyes(sight)}."
  }

  match sight.bleeds.size {
    0 => "The ink is dry. Rain beside it to wet an edge."
    1 => "It bleeds {dyes(sight)}, so it may be real. A second wet edge will tell."
    else => "It bleeds {dyes(sight)}. This {drawing} is real."
  }
}

// What the chosen card would do here, as far as the player can know.
pub fn forecast(season: Season, spot: Spot, sight: Sight, chosen: Card?) -> Text {
  if season.refusal_at(spot) is some(why) { return refusal(why) }
  card = chosen else return refusal(:not_held)
  effect = card_effect(spot, sight, card)
  if sight.well == :full {
    return match well_gift(season.hand.size, card) {
      :day => "{effect} Its well would give you the day."
      :day_and_card => "{effect} Its well would give you the day and a {well_card}."
    }
  }

  if season.hand != [1] and season.days_left > 1 { return effect }
  last = if season.hand == [1] { "rain" } else { "day" }
  "{effect} That's your last {last}, so the year would go to the Dry."
}

// This takes the place of the tile's forecast while the mountains have the ring.
pub fn mountains_forecast(season: Season) -> Text {
  if season.is_over() { return refusal(:season_over) }
  outlook = if season.reaches_mountains() {
    "Rain there would win the year."
  } else {
    "They're still too far."
  }

  "You're aiming at the mountains. {outlook}"
}

fn card_effect(spot: Spot, sight: Sight, card: Card) -> Text {
  hoped_for = real_kind(sight.drawing)
  if not sight.could_be(hoped_for) { return "Your {card} would be gone for good." }

  is_sure = sight.possibilities().size == 1
  start = if is_sure { "Your {card}" } else { "If it's real, your {card}" }
  rise = if risen(card, hoped_for) is some(weaker) {
    "rise as {with_article(weaker)}"
  } else {
    "be used up"
  }

  empty_pots = pots_in_town - sight.water
  if sight.drawing != :town or empty_pots <= 0 { return "{start} would {rise}." }

  filled = drops_kept(card, :town)
  if filled < empty_pots {
    return "{start} would fill {filled.with_noun("pot", "pots")} and {rise}."
  }

  "{start} would fill every pot, earn a {wind_sent_from(spot).label.lower_ascii()} and {rise}."
}
