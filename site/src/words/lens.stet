// What the lens says of a tile: its name, a verdict on it, and a forecast for rain there.
import ../rules/cards { Card, drops_kept, pots_in_town, risen }
import ../rules/grid { Spot }
import ../rules/ink { real_kind }
import ../rules/season { Season }
import ../rules/tile { Sight }
import ../rules/wells { WellGift, well_card, well_gift }
import ../rules/winds { wind_earned }
import ./names
import ./news { refusal }
import ./phrases { dyes, with_article }

pub fn place_name(seed: u32, spot: Spot, sight: Sight) -> Text {
  if sight.drawing == :town { return names.town(seed, spot) }
  (sight.revealed else real_kind(sight.drawing)).label
}

// What can be concluded about a tile.
pub fn verdict(sight: Sight) -> Text {
  drawing = sight.drawing.name
  if sight.revealed is some(kind) {
    if kind.is_real { return "A real {drawing}." }
    return "A mirage, over nothing but {kind.label.lower_ascii()}."
  }

  if sight.last_year == :watered { return "You watered this town last year, so it's real." }
  if sight.last_year == :skipped { return "You skipped this town last year, so it's a mirage." }
  if not sight.could_be(real_kind(sight.drawing)) {
    return "A mirage. No real {drawing} bleeds {dyes(sight)}."
  }

  match sight.bleeds.size {
    0 => "The ink is dry. Rain beside it to wet an edge."
    1 => "It bleeds {dyes(sight)}, so it may be real. A second wet edge will tell."
    else => "It bleeds {dyes(sight)}. This {drawing} is real."
  }
}

// What the chosen card would do here, as far as the player can know.
pub fn forecast(season: Season, spot: Spot, sight: Sight, chosen: Card?) -> Text {
  if season.refusal_at(spot) is some(why) { return refusal(why) }
  card = chosen else return refusal(:not_held)
  effect = card_effect(spot, sight, card)

  // A well saves the day, and replaces a last 1, so it needs no warning.
  if sight.well == :full {
    return "{effect} {well_effect(well_gift(season.hand.size, card))}"
  }

  resource = running_out(season) else return effect
  "{effect} That's your last {resource}, so the year would go to the Dry."
}

// What the next rain would use the last of, on any tile with no well. If that's both, it's the
// rain.
fn running_out(season: Season) -> Text? {
  if season.hand == [1] { return "rain" }
  if season.days_left == 1 { return "day" }
  none
}

fn well_effect(gift: WellGift) -> Text {
  match gift {
    :day => "Its well would give you the day."
    :day_and_card => "Its well would give you the day and a {well_card}."
  }
}

// This takes the place of the tile's forecast while the mountains have the ring.
pub fn mountains_forecast(season: Season) -> Text {
  if season.is_over() { return refusal(:season_over) }
  outlook = if season.reaches_mountains() {
    "Rain there would win the year."
  } else {
    "They're still too far."
  }

  "You're aiming at the mountains. {outlook}"
}

fn card_effect(spot: Spot, sight: Sight, card: Card) -> Text {
  hoped_for = real_kind(sight.drawing)
  if not sight.could_be(hoped_for) { return "Your {card} would be gone for good." }

  is_sure = sight.possibilities().size == 1
  start = if is_sure { "Your {card}" } else { "If it's real, your {card}" }
  rise = if risen(card, hoped_for) is some(weaker) {
    "rise as {with_article(weaker)}"
  } else {
    "be used up"
  }

  if wind_earned(spot, hoped_for, sight.water, card) is some(wind) {
    return "{start} would fill every pot, earn a {wind.label.lower_ascii()} and {rise}."
  }

  if sight.drawing != :town or sight.water >= pots_in_town { return "{start} would {rise}." }
  "{start} would fill {drops_kept(card, :town).with_noun("pot", "pots")} and {rise}."
}
