import ../art/backdrop { Mountains, Sea, Sun }
import ../art/shapes
import ../art/tile_art { TileArt }
import ../play
import ../rules/grid { all_spots }
import ../rules/season { days_in_season }
import ../words

pub view Continent() {
  <svg class="continent" viewBox="0 0 690 880" role="group" aria-label="The continent">
    <Sun days_gone={days_in_season - play.season.days_left}/>
    <Mountains/>
    <Sea/>
    for index, spot in all_spots key index {
      center = shapes.center(spot)
      <g transform="translate({center.x} {center.y})">
        if play.season.land.tiles.get(spot) is some(tile) {
          <g
            class="tile"
            id="tile-{spot.row}-{spot.column}"
            role="img"
            aria-label={words.tile_label(spot, tile.sight())}
          >
            <TileArt spot={spot} sight={tile.sight()}/>
          </g>
        } else {
          <path class="undrawn" d={shapes.outline(spot)}/>
        }
      </g>
    }
  </svg>
}
