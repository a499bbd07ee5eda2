import ../games { after_rains, out_of_days, thirsty_way_north, way_north }
import ../words/labels
import ./diary { Diary }
import ./game { Game }
import ./grid { all_spots }
import ./land { Proposal }
import ./season { Season }
import ./tile { Sketch }

fn won(rains: Str) -> Game {
  var game = after_rains(rains).replay()
  game.play(:mountains)
  game
}

fn course(season: Season) -> Text {
  river = season.river else return "no river"
  stops = river.fillings.map(filling => "{filling.pots} to {labels.reference(filling.town)}, ")
  "{stops.join("")}{river.drops_to_sea} to the sea"
}

test "the river fills the northmost towns first, and its pots score" {
  expect after_rains(way_north).replay().pots_filled() == 8
  game = won(way_north)
  expect course(game.season) == "1 to D4, 1 to B3, 2 to B2, 0 to the sea"
  expect game.pots_filled() == 12 and game.season.hand.is_empty()
}

test "the river goes from west to east within a row, and stops when it runs dry" {
  game = won(thirsty_way_north)
  expect course(game.season) == "2 to D4, 1 to B3, 1 to D3, 0 to the sea"
  expect game.pots_filled() == 10
}

test "the river sends no wind, and saves no skipped town" {
  before = after_rains(way_north).replay().season
  after = won(way_north).season
  expect after.winds == before.winds and after.land.next_year() == before.land.next_year()
}

test "a lost year has no river, and nor has an old game" {
  lost = after_rains(out_of_days).replay()
  expect lost.season.ending() == :out_of_days and lost.season.hand == [5]
  old_game = Diary { ..after_rains(way_north).with_move(:mountains), edition: :original }.replay()
  expect old_game.season.ending() == :arrived
  for game in [lost, old_game] {
    expect course(game.season) == "no river" and game.pots_filled() == 8
  }
}

type Rainfall = Int where 0 <= it <= 4
type Drops = Int where 0 <= it <= 54

// A slow river. Each drop in turn goes to the northmost, and then the westmost, of the real towns
// that have had rain and still have an empty pot.
fn trickle(take water: Map<Spot, Int>, real_towns: [Spot], drops: Int) -> Map<Spot, Int> {
  for _ in 0..drops {
    thirsty = real_towns.filter(town => 0 < water[town] < 3)
    if thirsty.min_by(town => (-town.row, town.column)) is some(town) { water[town] += 1 }
  }

  water
}

test "the river agrees with one that runs a drop at a time" (
  sketches: [Sketch; 63],
  rainfall: [Rainfall; 63],
  drops: Drops,
) {
  var land = Land()
  for row in sketches.chunks(7) {
    // Few generated sketches are real towns, so this makes more.
    towns = row.map(it => if it.is_reversed { Sketch { kind: :town, drawing: :town } } else { it })
    land.lay(Proposal { sketches: towns, route_column: 0 })
  }

  for at, spot in all_spots { land.pour(spot, rainfall[at]) }
  before = Map.of(all_spots, spot => (spot, Int(land.tiles[spot].water)))
  expected = trickle(before, all_spots.filter(spot => land.tiles[spot].sketch.kind == :town), drops)
  river = run_down(edit land, drops)
  for spot in all_spots {
    listed = river.fillings.filter(filling => filling.town == spot).sum(filling => filling.pots)
    expect land.tiles[spot].water == expected[spot] and listed == expected[spot] - before[spot]
  }

  expect river.fillings.sum(filling => filling.pots) + river.drops_to_sea == drops
}
