// The opponent. It's given the map and nothing else, so it has no way to see the monsoon's hand.
import random { Rng }

import ./grid { Column, Row, Spot, all_spots, column_count, row_count }
import ./ink { Drawing, Kind, real_kind }
import ./land { Land, Proposal }
import ./tile { Sketch }

// The Dry learns one trick each year, and keeps the earlier ones.
pub table Cunning | mirage_share: F64 | title: Str         | trick: Str {
  careless        | 0.38              | "The Careless Dry" | "It scatters its mirages anywhere, in whichever pen is nearest."
  forger          | 0.40              | "The Forger"       | "It draws each mirage in an ink that shares a dye with the real thing."
  ambusher        | 0.38              | "The Ambusher"     | "It crowds its mirages due north of wherever you have got to."
  tempter         | 0.42              | "The Tempter"      | "It knows that you long for lakes, and draws far more false ones."
  master          | 0.42              | "The Old Master"   | "It loads its pens so that the innocent dye always runs first."
}

fn Cunning.knows(self, trick: Cunning) -> Bool { Int(self) >= Int(trick) }

pub data Dry { seed: Int, cunning: Cunning }

const mirages: List<Kind> = [:dunes, :salt, :stones]

// How many rows the Dry keeps drawn beyond the monsoon.
pub const rows_ahead = 3

pub fn Dry.draw_ahead(self, edit land: Land) {
  claim land.keeps_tiles_of(old land)
  claim every spot, tile in old land.tiles { land.tiles.get(spot) == tile }
  claim every spot, tile in land.tiles { (old land.tiles).has(spot) or tile.is_untouched() }
  claim land.route.size == max(old land.route.size, min(row_count, old land.rows_crossed() + 3))
  claim every at, spot in old land.route { land.route[at] == spot }

  for _ in land.route.size..land.rows_crossed() + rows_ahead {
    row = land.next_row() else return
    land.lay(@propose(land, row))
  }
}

fn Dry.propose(self, land: Land, row: Row) -> Proposal {
  var rng = random.stream(@seed, row)
  var sketches = List<Sketch>()
  for column in 0..column_count {
    spot = Spot { row, column }
    is_mirage = rng.chance(@mirage_chance(land, spot))
    drawing = @choose_drawing(spot, is_mirage, edit rng)
    sketches.push(
      if land.last_year.get(spot) == :skipped {
        @forge(:town, edit rng)
      } else if is_mirage {
        @forge(drawing, edit rng)
      } else {
        Sketch { kind: real_kind(drawing), drawing, is_reversed: rng.chance(0.5) }
      }
    )
  }

  onward = all_spots.filter(spot => spot.row == row and land.can_carry_route(spot))
  Proposal { sketches, route_column: rng.choice(onward)?.column else 0 }
}

fn Dry.mirage_chance(self, land: Land, spot: Spot) -> F64 {
  usual = @cunning.mirage_share
  if not @cunning.knows(:ambusher) { return usual }
  front = all_spots.last_where(other => land.is_watered(other)) else return usual
  if (spot.column - front.column).abs() <= 1 { usual + 0.2 } else { usual - 0.1 }
}

fn Dry.choose_drawing(self, spot: Spot, is_mirage: Bool, edit rng: Rng) -> Drawing {
  // After the first year, last year's towns already take up many of the sites.
  town_chance = if @cunning == :careless { 0.4 } else { 0.2 }
  lake_chance = if is_mirage and @cunning.knows(:tempter) { 0.65 } else { 0.35 }
  if spot.is_town_site() and rng.chance(town_chance) { return :town }
  if rng.chance(lake_chance) { :lake } else { :forest }
}

// Picks a pen for a mirage, from those that this year's Dry thinks good enough.
fn Dry.forge(self, drawing: Drawing, edit rng: Rng) -> Sketch {
  forgeries = mirages.flat_map(kind => [
    Sketch { kind, drawing },
    Sketch { kind, drawing, is_reversed: true },
  ])

  rng.choice(forgeries.filter(sketch => @is_convincing(sketch)))
    else panic("every dye is in some mirage's ink")
}

fn Dry.is_convincing(self, forgery: Sketch) -> Bool {
  real = real_kind(forgery.drawing)
  if real.has_dye(forgery.dye(true)) { return true }
  if real.has_dye(forgery.dye(false)) { return not @cunning.knows(:master) }
  not @cunning.knows(:forger)
}
