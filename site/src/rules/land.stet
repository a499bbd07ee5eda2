// One year's map. The Dry only proposes rows, and this module decides what's laid, so the promises
// here hold however the Dry plays. Whatever could give a mirage away is internal to this folder, so
// that the page can't read it.
import ./cards { pots_in_town }
import ./grid {
  Column, Row, Side, Spot, all_spots, all_spots_are_in_order, column_count, row_count,
}
import ./ink { real_kind }
import ./tile { Fate, Sketch, Tile }

// A row as the Dry would like it, and the column in which it would like the real route to go on.
pub data Proposal { sketches: List<Sketch>, route_column: Column }
  where sketches.size == column_count

pub type Land {
  internal readonly tiles: Map<Spot, Tile> = Map(),
  // The real route north, with one spot in each row that's been laid.
  internal readonly route: List<Spot> = [],
  pub readonly last_year: Map<Spot, Fate> = Map(),
}
  claim @route.size <= row_count
  claim every spot: Spot { @tiles.has(spot) == (spot.row < @route.size) }
  // The route is real all the way from the coast, and each step touches the one before.
  claim every row, spot in @route {
    spot.row == row and @tiles.get(spot)?.sketch.kind.is_real == true
  }
  claim every row in 1..@route.size { @route[row - 1].touches(@route[row]) }
  // Last year's towns come back where they were.
  claim every spot, tile in @tiles {
    if @last_year.get(spot) is some(fate) { comes_back_as(tile.sketch, fate) }
  }
  claim every spot, tile in @tiles { tile.sketch.kind != :town or spot.is_town_site() }
  claim every spot, _ in @last_year { spot.is_town_site() }

spec fn comes_back_as(sketch: Sketch, fate: Fate) -> Bool {
  sketch.drawing == :town and sketch.kind.is_real == (fate == :watered)
}

pub fn Land.new() -> Land { Land {} }

// Every tile of the earlier map is still here, with the same drawing, truth and ink, and is at
// least as wet.
pub spec fn Land.keeps_tiles_of(self, earlier: Land) -> Bool {
  every spot, tile in earlier.tiles { @tiles.get(spot) is some(now) and now.follows(tile) }
}

// The tile here is real, and rain has fallen on it. Claims say this in place of `is_watered`, so
// that they'd catch a slip there.
pub spec fn Land.holds_rain(self, spot: Spot) -> Bool {
  @tiles.get(spot) is some(tile) and tile.water > 0 and tile.sketch.kind is :lake | :forest | :town
}

pub spec fn Land.full_pots(self) -> Int {
  @tiles.values().sum(tile => if tile.sketch.kind == :town { min(tile.water, 3) } else { 0 })
}

// This is none once the map has been drawn right up to the mountains.
pub fn Land.next_row(self) -> Row? { Row.of(@route.size) }

pub fn Land.last_row(self) -> Row? { Row.of(@route.size - 1) }

pub fn Land.is_watered(self, spot: Spot) -> Bool { @tiles.get(spot)?.is_watered() else false }

// How many rows north the monsoon has come.
pub fn Land.rows_crossed(self) -> Int {
  claim every spot: Spot { spot.row < result or not @holds_rain(spot) }
  claim result == 0 or any spot: Spot { spot.row == result - 1 and @holds_rain(spot) }

  proof all_spots_are_in_order()
  northmost = all_spots.last_where(spot => @is_watered(spot)) else return 0
  northmost.row + 1
}

internal fn Land.can_carry_route(self, spot: Spot) -> Bool {
  @last_year.get(spot) != :skipped and (@route.last()?.touches(spot) else true)
}

// Where the route goes next. That's `wanted`, if it can be.
fn Land.route_step(self, wanted: Spot) -> Spot {
  proved require wanted.row == @route.size
  claim result.row == wanted.row and @can_carry_route(result)

  if @can_carry_route(wanted) { return wanted }

  // The two tiles to the north are side by side, so one of them isn't a town's site.
  from = @route.last() else return Spot { ..wanted, column: 0 }
  if not from.is_town_site() { return Spot { ..wanted, column: from.column } }
  Spot { ..wanted, column: if from.row % 2 == 0 { from.column - 1 } else { from.column + 1 } }
}

// Corrects whatever the Dry isn't allowed to draw at this spot.
fn lawful(wanted: Sketch, spot: Spot, fate: Fate?, is_on_route: Bool) -> Sketch {
  if fate == :watered { return Sketch { ..wanted, kind: :town, drawing: :town } }
  if fate == :skipped {
    kind = if wanted.kind.is_real { :dunes } else { wanted.kind }
    return Sketch { ..wanted, kind, drawing: :town }
  }

  drawing = if wanted.drawing != :town or spot.is_town_site() { wanted.drawing } else { :forest }
  kind = if is_on_route or wanted.kind.is_real { real_kind(drawing) } else { wanted.kind }
  Sketch { ..wanted, kind, drawing }
}

internal fn Land.lay(edit self, proposal: Proposal) {
  claim every spot, tile in old @tiles { @tiles.get(spot) == tile }
  claim every spot, tile in @tiles { (old @tiles).has(spot) or tile.is_untouched() }

  claim @route.size == min(row_count, old @route.size + 1)
  claim every at, spot in old @route { @route[at] == spot }
  claim identical(@last_year, old @last_year)

  row = @next_row() else return
  step = @route_step(Spot { row, column: proposal.route_column })
  for column in 0..column_count {
    spot = Spot { row, column }
    sketch = lawful(proposal.sketches[column], spot, @last_year.get(spot), spot == step)
    @tiles[spot] = Tile { sketch }
  }

  @route.push(step)
}

internal fn Land.dampen(edit self, spot: Spot, side: Side) {
  claim @keeps_tiles_of(old self)
  claim every other, tile in old @tiles {
    @tiles.get(other) == if other == spot { tile.dampened(side) } else { tile }
  }

  if edit @tiles.get(spot) is some(tile) { tile.dampen(side) }
}

internal fn Land.dampen_all(edit self, spots: [Spot], side: Side) {
  claim @keeps_tiles_of(old self)
  claim every spot, tile in old @tiles {
    @tiles.get(spot) == if spots.has(spot) { tile.dampened(side) } else { tile }
  }

  proof all_spots_are_in_order()
  for at, spot in all_spots {
    invariant every other, tile in old @tiles {
      @tiles.get(other)
        == if other.index() < at and spots.has(other) { tile.dampened(side) } else { tile }
    }

    if spots.has(spot) { @dampen(spot, side) }
  }
}

// Leaves water on a tile, and wets no ink.
internal fn Land.soak(edit self, spot: Spot, drops: Size) {
  if edit @tiles.get(spot) is some(tile) { tile.water += drops }
}

// Leaves water on a tile, and wets the facing edge of each of its neighbors.
internal fn Land.pour(edit self, spot: Spot, drops: Size) {
  claim @keeps_tiles_of(old self)
  claim every other, tile in old @tiles {
    @tiles.get(other) is some(now)
      and now.water == tile.water + (if other == spot { drops } else { 0 })
      and now.dampness
        == if other.touches(spot) {
          tile.dampened(other.side_toward(spot)).dampness
        } else {
          tile.dampness
        }
  }

  @soak(spot, drops)
  spec watered = @tiles
  proof all_spots_are_in_order()
  for at, neighbor in all_spots {
    invariant every other, tile in watered {
      @tiles.get(other)
        == if other.index() < at and other.touches(spot) {
          tile.dampened(other.side_toward(spot))
        } else {
          tile
        }
    }

    if neighbor.touches(spot) { @dampen(neighbor, neighbor.side_toward(spot)) }
  }
}

// What this year has done to the real town at a spot, if there is one. A town that's beyond the
// last row laid got no rain either, and one that's owed as a mirage is still owed.
internal fn Land.fate(self, spot: Spot) -> Fate? {
  tile = @tiles.get(spot) else return if @last_year.has(spot) { :skipped } else { none }
  if tile.sketch.kind != :town { return none }
  if tile.is_rained_on() { :watered } else { :skipped }
}

internal fn Land.is_full_town(self, spot: Spot) -> Bool {
  @tiles.get(spot) is some(tile) and tile.sketch.kind == :town and tile.water >= pots_in_town
}

// A blank map that remembers this one's towns.
internal fn Land.next_year(self) -> Land {
  claim every spot: Spot { result.last_year.get(spot) == @fate(spot) }
  claim result.route.is_empty()

  var last_year = Map<Spot, Fate>()
  known = @tiles.keys() + @last_year.keys()
  for at, spot in known {
    invariant every other: Spot {
      last_year.get(other) == if known[..at].has(other) { @fate(other) } else { none }
    }

    if @fate(spot) is some(fate) { last_year[spot] = fate }
  }

  Land { last_year }
}
