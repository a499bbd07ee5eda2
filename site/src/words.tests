import ./helpers { played_to }
import ./rules/peek
import ./rules/tile { Sketch, Tile }

// A drawing of a lake, with this many wet edges.
fn lake(kind: Kind, wet_edges: Int, water: Size) -> Sight {
  var tile = Tile { sketch: Sketch { kind, drawing: :lake }, water }
  for _ in 0..wet_edges { tile.dampen(:west) }
  tile.sight()
}

fn verdict_on_lake(kind: Kind, wet_edges: Int, water: Size) -> Text {
  verdict(lake(kind, wet_edges, water))
}

test verdict_on_lake {
  :salt, 0, 0  => "The ink is dry. Rain beside it to wet an edge."
  :lake, 1, 0  => "It bleeds violet, so it may be real. A second wet edge will tell."
  :dunes, 1, 0 => "It bleeds violet, so it may be real. A second wet edge will tell."
  :lake, 2, 0  => "It bleeds violet and blue. This lake is real."
  :dunes, 2, 0 => "A mirage. No real lake bleeds violet and yellow."
  :lake, 0, 1  => "A real lake."
  :salt, 0, 1  => "A mirage, over nothing but salt pan."
}

test "what the lens forecasts for real land is what playing the card there does" {
  set_time_limit(120s)
  var gifts = Set<Wind>()
  for seed in 0..10 {
    season = played_to(u32(seed), 1, 4).replay().season
    for spot, tile in peek.tiles(season) {
      if not tile.sketch.kind.is_real or season.refusal_at(spot) is not none { continue }
      for place, card in season.hand {
        said = forecast(season, spot, tile.sight(), card)
        var after = copy season
        after.rain(place, spot)
        has_risen = after.hand.size == season.hand.size
        expect said.ends_with(if has_risen { " {after.hand[place]}." } else { " be used up." })

        kept = peek.tiles(after)[spot].water - tile.water
        if after.winds.get(season.winds.size) is some(earned) {
          expect said.contains("fill every pot, earn a {earned.label.lower_ascii()} ")
          gifts.add(earned)
        } else if tile.sketch.kind == :town and tile.water < 3 {
          expect said.contains("fill {kept} pot")
        } else {
          expect not said.contains("fill")
        }
      }
    }
  }

  expect gifts.size == 3
}
