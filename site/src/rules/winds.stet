// A wind is played without spending a day or a drop.
import json { Json }

import ./grid { Spot }

pub table Wind | label: Str   | effect: Str {
  fog          | "Fog"        | "Wets one more edge of every tile in reach."
  gale         | "Gale"       | "Your next rain can leap over one tile."
  breeze       | "Sea breeze" | "Adds a drop to every card in your hand, up to 9."
}

pub Wind is Json

// The wind that a town sends up when its pots are full. It's the same every year, and depends only
// on the site, so a mirage promises it too.
pub fn wind_sent_from(site: Spot) -> Wind { Wind.all[(site.row + site.column / 2) % Wind.all.size] }
