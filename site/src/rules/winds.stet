// A wind is played without spending a day or a drop.
import json { Json }

import ./cards { Card, drops_kept, pots_in_town }
import ./grid { Spot }
import ./ink { Kind }

pub table Wind | label: Str   | effect: Str {
  fog          | "Fog"        | "Wets one more edge of every tile in reach."
  gale         | "Gale"       | "Your next rain can leap over one tile."
  breeze       | "Sea breeze" | "Adds a drop to every card in your hand, up to 9."
}

pub Wind is Json

// The wind that a town sends up when its pots are full. It's the same every year, and depends only
// on the site, so a mirage promises it too.
internal fn wind_sent_from(site: Spot) -> Wind {
  Wind.all[(site.row + site.column / 2) % Wind.all.size]
}

// A card earns that wind if it fills a real town's last pot. `water` is what the tile held before.
pub fn wind_earned(spot: Spot, kind: Kind, water: Size, card: Card) -> Wind? {
  fills_pots = kind == :town and water < pots_in_town <= water + drops_kept(card, kind)
  if fills_pots { wind_sent_from(spot) } else { none }
}
