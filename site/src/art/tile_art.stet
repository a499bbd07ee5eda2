// One tile, drawn from just what the player can see of it.
import ../rules/grid { Side, Spot }
import ../rules/tile { Sight }
import ./drawings { Pots, Scene, TownWell, Wasteland }
import ./dyes { EdgeMark, Stain }
import ./flags { Flag }
import ./shapes

pub view TileArt(spot: Spot, sight: Sight) {
  is_mirage = sight.revealed?.is_real == false

  <g
    class="felt drawn-{sight.drawing.name}"
    class.watered={sight.water > 0 and not is_mirage}
    class.barren={is_mirage}
  >
    <path class="ground" d={shapes.outline(spot)}/>
    for bleed in sight.bleeds { <Stain spot={spot} bleed={bleed}/> }
    for side in Side.all {
      dye = sight.bleeds.first_where(bleed => bleed.side == side)?.dye
      <path
        class="edge dye-{dye?.name else "none"}"
        class.wet={dye is not none}
        pathLength="1"
        d={shapes.edge(spot, side)}
      />
    }
    <Placed spot={spot} sight={sight}>
      if sight.revealed is some(kind) and not kind.is_real {
        <Wasteland kind={kind}/>
      } else {
        <Scene drawing={sight.drawing} water={sight.water}/>
      }
    </Placed>
    if sight.last_year is some(fate) { <Flag fate={fate}/> }
    if sight.well is some(well) { <TownWell well={well}/> }
    for bleed in sight.bleeds { <EdgeMark bleed={bleed}/> }
  </g>
}

// A town's pots alone, just where its tile has them.
pub view PotsArt(spot: Spot, sight: Sight) {
  <g class="felt"><Placed spot={spot} sight={sight}><Pots full_pots={sight.water}/></Placed></g>
}

view Placed(spot: Spot, sight: Sight, children: view()) {
  <g
    class.under-flag={sight.last_year is not none}
    class.beside-well={sight.well is not none}
    transform="scale({if (spot.row + spot.column) % 3 == 0 { -1 } else { 1 }} 1)"
  >
    children()
  </g>
}
