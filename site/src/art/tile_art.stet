// One tile, drawn from just what the player can see of it.
import ../rules/grid { Side, Spot }
import ../rules/tile { Sight }
import ./drawings { Scene }
import ./shapes

pub view TileArt(spot: Spot, sight: Sight) {
  <g class="felt">
    <path class="ground" d={shapes.outline(spot)}/>
    for side in Side.all {
      <path class="edge" pathLength="1" d={shapes.edge(spot, side)}/>
    }
    <g transform="scale({if (spot.row + spot.column) % 3 == 0 { -1 } else { 1 }} 1)">
      <Scene drawing={sight.drawing} water={sight.water}/>
    </g>
  </g>
}
