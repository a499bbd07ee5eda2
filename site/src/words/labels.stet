// What a screen reader is told of a tile.
import ../rules/cards { pots_in_town }
import ../rules/grid { Spot }
import ../rules/tile { Sight }
import ./phrases { dyes }

// A map reference, such as C1 for the third tile of the coast.
pub fn reference(spot: Spot) -> Text { "{Char("ABCDEFG"[spot.column])}{spot.row + 1}" }

// All that the drawing of a tile shows, for a screen reader.
pub fn tile_label(spot: Spot, sight: Sight, is_in_reach: Bool) -> Text {
  reach = if is_in_reach { "in reach" } else { "out of reach" }
  "{reference(spot)} {sight.drawing.name}, {condition(sight)}{flag_and_well(sight)}, {reach}"
}

fn flag_and_well(sight: Sight) -> Text {
  well = match sight.well {
    some(:full) => ", with a full well"
    some(:used) => ", with an empty well"
    none => ""
  }

  match sight.last_year {
    some(:watered) => ", under a green flag{well}"
    some(:skipped) => ", under a torn flag"
    none => ""
  }
}

fn condition(sight: Sight) -> Text {
  if sight.revealed is some(kind) {
    if not kind.is_real { return "a mirage over {kind.label.lower_ascii()}" }
    if sight.water == 0 { return "real" }
    if kind != :town { return "watered" }
    return "watered, {min(sight.water, pots_in_town)} of {pots_in_town} pots full"
  }

  if sight.bleeds.is_empty() { "dry ink" } else { "bleeding {dyes(sight)}" }
}
