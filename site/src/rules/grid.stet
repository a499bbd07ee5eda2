// The continent is a grid of hexagons. Row 0 is the coast, and each odd row sits half a tile to the
// east, so a tile touches two tiles in the row to its north.
import json { Json }

pub const row_count = 9
pub const column_count = 7

pub type Row = Int where 0 <= it < row_count
pub type Column = Int where 0 <= it < column_count
pub data Spot is Json { row: Row, column: Column }

// The sides of a tile, going clockwise.
pub type Side = east | south_east | south_west | west | north_west | north_east

// Where water goes when it finds a side already wet.
pub table next_side(side: Side) -> Side {
  :east or :south_west => :south_east
  :west or :south_east => :south_west
  :north_west          => :north_east
  :north_east          => :north_west
}

// How far a spot is from the western border, in half tiles.
pub fn Spot.easting(self) -> Int { 2 * @column + @row % 2 }

pub fn Spot.touches(self, other: Spot) -> Bool {
  claim result == (@steps_to(other) == 1)

  across = (@easting() - other.easting()).abs()
  up = (@row - other.row).abs()
  (up == 0 and across == 2) or (up == 1 and across == 1)
}

pub fn Spot.steps_to(self, other: Spot) -> Int {
  across = (@easting() - other.easting()).abs()
  up = (@row - other.row).abs()
  up + max(0, across - up) / 2
}

pub fn Spot.side_toward(self, other: Spot) -> Side {
  is_east = other.easting() > @easting()
  if other.row == @row {
    return if is_east { :east } else { :west }
  }

  if other.row < @row {
    return if is_east { :south_east } else { :south_west }
  }

  if is_east { :north_east } else { :north_west }
}

// Towns stand only in every other column. However many of them come back as mirages, they can then
// never wall off the north.
pub fn Spot.is_town_site(self) -> Bool { @column % 2 == 1 }

// Every spot, from the coast northward and from west to east.
pub const all_spots: List<Spot> = List.filled_by(row_count * column_count, index => {
  Spot { row: index / column_count, column: index % column_count }
})

pub spec fn Spot.index(self) -> Int { @row * column_count + @column }

// So a search of that list misses no spot, and a loop over it visits none twice.
pub proof fn all_spots_are_in_order() {
  claim all_spots.size == row_count * column_count
  claim every at, spot in all_spots { spot.index() == at }
  claim every spot: Spot { all_spots[spot.index()] == spot }
}
