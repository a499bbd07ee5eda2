// What the page says about whole years.
import ../rules/game { Game, year_count }
import ../rules/grid { Spot }
import ../rules/river { River }
import ../rules/season { Ending }
import ./names

pub table headline(ending: Ending) -> Str {
  :arrived     => "The rivers run"
  :out_of_days => "The season turns"
  :out_of_rain => "The sky is empty"
}

pub table outcome(ending: Ending) -> Str {
  :arrived     => "You reached the mountains, and the year is yours."
  :out_of_days => "You ran out of days, and the year goes to the Dry."
  :out_of_rain => "You ran out of rain, and the year goes to the Dry."
}

pub fn winner(game: Game) -> Text {
  if 2 * game.years_won() > year_count { "The Rain wins" } else { "The Dry wins" }
}

pub fn final_score(game: Game) -> Text {
  pots = game.pots_filled().with_noun("pot", "pots")
  "You won {game.years_won()} of the {year_count} years, and filled {pots}."
}

// Names the towns as in "Amapur, Ilukot and Tavadal".
pub fn towns(seed: u32, sites: [Spot]) -> Text { listed(sites.map(site => names.town(seed, site))) }

// What the river filled, as in "1 pot in Amapur and 2 in Ilukot".
pub fn fillings(seed: u32, river: River) -> Text {
  if river.fillings.is_empty() { return "no pots" }
  var parts = List<Text>()
  for filling in river.fillings {
    pots = if parts.is_empty() { filling.pots.with_noun("pot", "pots") } else { "{filling.pots}" }
    parts.push("{pots} in {names.town(seed, filling.town)}")
  }

  listed(parts)
}

fn listed(take items: List<Text>) -> Text {
  last = items.pop() else return "none"
  if items.is_empty() { last } else { "{items.join(", ")} and {last}" }
}
