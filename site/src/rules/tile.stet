// One tile: what the Dry drew, what water has done to it since, and how much of that can be seen.
import ./grid { Side, next_side }
import ./ink { Drawing, Dye, Kind }
import ./wells { Well }

// All that the Dry decides about a tile. Its pen may be loaded so that either dye runs first.
pub data Sketch { kind: Kind, drawing: Drawing, is_reversed: Bool = false }
  where kind.can_look_like(drawing)

pub fn Sketch.dye(self, is_first_edge: Bool) -> Dye {
  if is_first_edge == @is_reversed { @kind.second } else { @kind.first }
}

// Two wet edges show the whole mixture, so there's no need to count further.
pub type Dampness = dry | one(Side) | two(Side, Side)

pub data Tile {
  sketch: Sketch,
  dampness: Dampness = :dry,
  // All the rain that has fallen here and not risen again.
  water: Size = 0,
}

pub fn Tile.is_rained_on(self) -> Bool { @water > 0 }

// The monsoon moves on from real land that it has rained on.
pub fn Tile.is_watered(self) -> Bool { @is_rained_on() and @sketch.kind.is_real }

// Wets one more edge, on this side if that's still dry.
pub fn Tile.dampen(edit self, side: Side) {
  claim @bleeds().size == min(2, old @bleeds().size + 1)
  claim every bleed in old @bleeds() { @bleeds().has(bleed) }
  claim old @bleeds().size == 2 or @bleeds().any(bleed => bleed.side == side)
  claim old @bleeds().size != 1 or @bleeds()[0].side != @bleeds()[1].side
  claim @sketch == old @sketch and @water == old @water

  @dampness = match @dampness {
    :dry => :one(side)
    :one(wet) => :two(wet, if wet == side { next_side(side) } else { side })
    :two(first, second) => :two(first, second)
  }
}

pub fn Tile.dampened(take self, side: Side) -> Tile {
  @dampen(side)
  self
}

pub spec fn Tile.is_untouched(self) -> Bool { @dampness == :dry and @water == 0 }

// It's the same tile, and nothing on it has dried.
pub spec fn Tile.follows(self, earlier: Tile) -> Bool {
  keeps_wet_edges = match (earlier.dampness, @dampness) {
    (:dry, _) => true
    (:one(wet), :two(first, _)) => first == wet
    else => @dampness == earlier.dampness
  }

  @sketch == earlier.sketch and @water >= earlier.water and keeps_wet_edges
}

// A wet edge, and the dye that has crept out of it.
pub data Bleed { key side: Side, dye: Dye }

pub fn Tile.bleeds(self) -> List<Bleed> {
  match @dampness {
    :dry => []
    :one(side) => [Bleed { side, dye: @sketch.dye(true) }]
    :two(first, second) => [
      Bleed { side: first, dye: @sketch.dye(true) },
      Bleed { side: second, dye: @sketch.dye(false) },
    ]
  }
}

// What became of a real town last year.
pub type Fate = watered | skipped

// All that the player knows of a tile. The page draws tiles from this alone, so a mirage can't
// give itself away in the markup.
pub data Sight {
  drawing: Drawing,
  bleeds: List<Bleed>,
  water: Size,
  revealed: Kind?,
  last_year: Fate?,
  well: Well?,
}

// A tile doesn't know its own flag or well. For one that's on a map, ask `Season.sight_at`.
internal fn Tile.sight(self, is_season_over: Bool, last_year: Fate?, well: Well?) -> Sight {
  is_revealed = is_season_over or @is_rained_on()
  Sight {
    drawing: @sketch.drawing,
    bleeds: @bleeds(),
    water: @water,
    revealed: if is_revealed { @sketch.kind } else { none },
    last_year,
    well,
  }
}

// How the tile would look while the year is on, with no flag and no well.
pub fn Tile.bare_sight(self) -> Sight { @sight(is_season_over: false, last_year: none, well: none) }

pub fn Sight.could_be(self, kind: Kind) -> Bool {
  if @revealed is some(truth) { return kind == truth }
  if @last_year is some(fate) and kind.is_real != (fate == :watered) { return false }
  kind.can_look_like(@drawing) and @bleeds.all(bleed => kind.has_dye(bleed.dye))
}

pub fn Sight.possibilities(self) -> List<Kind> { Kind.all.filter(kind => @could_be(kind)) }

pub proof fn ink_never_lies(tile: Tile) {
  claim every bleed in tile.bare_sight().bleeds { tile.sketch.kind.has_dye(bleed.dye) }
  claim tile.bare_sight().could_be(tile.sketch.kind)
}

pub proof fn one_edge_narrows(sketch: Sketch, side: Side) {
  claim any kind: Kind {
    Tile { sketch }.bare_sight().could_be(kind)
      and not Tile { sketch, dampness: :one(side) }.bare_sight().could_be(kind)
  }
}

pub proof fn two_edges_settle(tile: Tile, kind: Kind) {
  claim if tile.bleeds().size == 2 {
    tile.bare_sight().could_be(kind) == (kind == tile.sketch.kind)
  }
}
