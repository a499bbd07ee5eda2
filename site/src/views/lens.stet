// A close look at one tile, beside the chart that its ink is read from.
import ../art/dyes { Swatch }
import ../art/lettering { Lettering }
import ../art/tile_art { TileArt }
import ../play
import ../rules/grid { Spot }
import ../rules/ink { Kind }
import ../rules/tile { Sight }
import ../words/labels
import ../words/lens

pub view Lens() {
  spot = play.lens_spot
  sight = play.sight_at(spot) else return

  <section class="lens note" aria-label="The lens">
    <CloseUp spot={spot} sight={sight}/>
    <div class="chart">
      <Inks title="Real" is_real={true} sight={sight}/>
      <Inks title="Mirage" is_real={false} sight={sight}/>
    </div>
    <p class="forecast">
      match play.target {
        :tile(_) => "{lens.forecast(play.season, spot, sight, play.card)}"
        :mountains => "{lens.mountains_forecast(play.season)}"
      }
    </p>
  </section>
}

view CloseUp(spot: Spot, sight: Sight) {
  <svg class="close-up" key={labels.reference(spot)} viewBox="-48 -51 96 102" aria-hidden="true">
    <TileArt spot={spot} sight={sight}/>
  </svg>
  <div class="reading">
    <h2><Lettering text={lens.place_name(play.game.seed, spot, sight)}/></h2>
    <p class="verdict">{lens.verdict(sight)}</p>
  </div>
}

view Inks(title: Str, is_real: Bool, sight: Sight) {
  <div>
    <h3>{title}</h3>
    <ul>
      for kind in Kind.all if kind.is_real == is_real {
        is_possible = sight.could_be(kind)
        <li class.possible={is_possible}>
          <Swatch dye={kind.first}/>
          <Swatch dye={kind.second}/>
          <span class="kind">{kind.label}</span>
          if not is_possible { <span class="sr-only">", ruled out"</span> }
        </li>
      }
    </ul>
  </div>
}
