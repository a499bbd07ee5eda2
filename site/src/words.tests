import ./rules/tile { Sketch, Tile }

// A drawing of a lake, with this many wet edges.
fn lake(kind: Kind, wet_edges: Int, water: Size) -> Sight {
  var tile = Tile { sketch: Sketch { kind, drawing: :lake }, water }
  for _ in 0..wet_edges { tile.dampen(:west) }
  tile.sight()
}

fn verdict_on_lake(kind: Kind, wet_edges: Int, water: Size) -> Text {
  verdict(lake(kind, wet_edges, water), false)
}

test verdict_on_lake {
  :salt, 0, 0  => "The ink is dry. Rain beside it to wet an edge."
  :lake, 1, 0  => "It bleeds violet, so it may be real. A second wet edge will tell."
  :dunes, 1, 0 => "It bleeds violet, so it may be real. A second wet edge will tell."
  :lake, 2, 0  => "It bleeds violet and blue. This lake is real."
  :dunes, 2, 0 => "A mirage. No real lake bleeds violet and yellow."
  :lake, 0, 1  => "A real lake."
  :salt, 0, 1  => "A mirage, over nothing but salt pan."
}
