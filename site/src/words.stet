// What the page says about the game.
import ./rules/grid { Spot }
import ./rules/tile { Sight }

// A map reference, such as C1 for the third tile of the coast.
pub fn reference(spot: Spot) -> Text { "{Char("ABCDEFG"[spot.column])}{spot.row + 1}" }

// All that the drawing of a tile shows, for a screen reader.
pub fn tile_label(spot: Spot, sight: Sight) -> Text {
  start = "{reference(spot)} {sight.drawing.name}"
  if sight.revealed is some(kind) {
    if not kind.is_real { return "{start}, a mirage over {kind.label.lower_ascii()}" }
    return "{start}, {if sight.water > 0 { "watered" } else { "real" }}"
  }

  if sight.bleeds.is_empty() { return "{start}, dry ink" }
  "{start}, bleeding {sight.bleeds.map(bleed => bleed.dye.name).join(" and ")}"
}
