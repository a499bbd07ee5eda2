// The blue ring, which marks where Enter rains. The mouse, the arrows, the focus and a tap aim it.
import ./rules/grid { Column, Row, Spot, row_count }
import ./rules/season { Season }

// What the player can aim at, and rain on.
pub type Target = tile(Spot) | mountains

// The id of the target's element on the map.
pub fn Target.id(self) -> HtmlName {
  match self {
    :tile(spot) => "tile-{spot.row}-{spot.column}"
    :mountains => "mountains"
  }
}

// A year opens with the ring unmoved. It's drawn on the middle of the coast, but nobody has aimed
// there, so a first tap on that tile only looks. On the mountains, it remembers the tile it left.
pub type Ring = unmoved | on_tile(Spot) | on_mountains(from: Spot)

const middle_of_coast = Spot { row: 0, column: 3 }

pub fn Ring.target(self) -> Target {
  if self is :on_mountains(_) { :mountains } else { :tile(@lens_spot()) }
}

// The tile that the lens shows, which is the last that had the ring.
pub fn Ring.lens_spot(self) -> Spot {
  match self {
    :unmoved => middle_of_coast
    :on_tile(spot) | :on_mountains(spot) => spot
  }
}

pub fn Ring.aimed_at(self, target: Target) -> Ring {
  match target {
    :tile(spot) => :on_tile(spot)
    :mountains => :on_mountains(@lens_spot())
  }
}

// Where an arrow leads. It stops at the edge of what's drawn. North of the last row are the
// mountains, and south of them is the tile in the lens.
pub fn Ring.step(self, northward: Int, eastward: Int, season: Season) -> Target {
  (from, is_on_mountains) = (@lens_spot(), @target() == :mountains)
  if northward > 0 and (is_on_mountains or from.row == row_count - 1) { return :mountains }
  if northward < 0 and is_on_mountains { return :tile(from) }
  :tile(laid_spot(season, from.row + northward, from.column + eastward) else from)
}

fn laid_spot(season: Season, row: Int, column: Int) -> Spot? {
  spot = Spot { row: try Row.of(row), column: try Column.of(column) }
  if season.sight_at(spot) is none { none } else { spot }
}
