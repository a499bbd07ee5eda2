import ../art/backdrop { Mountains, Sea, Sun }
import ../art/dyes { WetPaper }
import ../art/lettering { Letters }
import ../art/river { RiverArt }
import ../art/shapes
import ../art/tile_art { PotsArt, TileArt }
import ../keys
import ../play
import ../pointer
import ../rules/grid { Spot, all_spots }
import ../rules/river as rivers { River }
import ../rules/sign { rains_away }
import ../rules/tile { Sight }
import ../words { Sign }
import ./weather { Monsoon, Pen, Rainfall }

pub view Continent() {
  <svg
    class="continent"
    viewBox="0 0 690 880"
    role="group"
    aria-label="The continent"
    on.mousedown={pointer.hold_focus(event)}
  >
    <WetPaper/>
    <Sun days_gone={play.season.terms.days - play.season.days_left}/>
    <Goal/>
    <Sea/>
    <text class="touch-hint" x="345" y="862">"Tap a tile to look at it, and again to rain."</text>
    for index, spot in all_spots key index {
      center = shapes.center(spot)
      <g transform="translate({center.x} {center.y})">
        if play.sight_at(spot) is some(sight) {
          <MapTile spot={spot} sight={sight}/>
        } else {
          <path class="undrawn" d={shapes.outline(spot)}/>
        }
      </g>
    }
    if play.season.river is some(river) { <RiverArt river={river}/> }
    if play.faces_mountains { <MountainRing/> } else { <LensRing/> }
    if play.season.revealed_route() is some(route) { <RealRoute route={route}/> }
    if play.season.river is some(river) { <RiverPots river={river}/> }
    if play.season.ending() == :arrived { <Monsoon/> }
    if play.season.land.last_row() is some(row) { <Pen key={row} row={row}/> }
    if play.downpour is some(downpour) {
      <Rainfall key={words.reference(downpour.spot)} downpour={downpour}/>
    }
  </svg>
}

view RealRoute(route: [Spot]) {
  trail = shapes.trail(route)

  <g class="route"><path class="rim" d={trail}/><path class="dots" d={trail}/></g>
}

// The route's dots would hide the pots that the river filled, so those are drawn again over it.
view RiverPots(river: River) {
  for filling in river.fillings {
    sight = play.sight_at(filling.town) else continue
    center = shapes.center(filling.town)
    <g class="river-pots" transform="translate({center.x} {center.y})">
      <PotsArt spot={filling.town} sight={sight}/>
    </g>
  }
}

view LensRing() {
  center = shapes.center(play.looked_at)

  <path
    class="lens-ring"
    transform="translate({center.x} {center.y}) scale(1.13)"
    d={shapes.outline(play.looked_at)}
  />
}

view MountainRing() {
  <rect class="mountain-ring" x="7" y="7" width="676" height="119" rx="12"/>
}

view MapTile(spot: Spot, sight: Sight) {
  var is_away = false
  refusal = play.season.refusal_at(spot)

  <g
    class="tile"
    class.in-reach={refusal is none}
    class.far={refusal == :out_of_reach}
    style.animation-delay="{300 + 160 * spot.column}ms"
    id="tile-{spot.row}-{spot.column}"
    role="button"
    tabindex={if spot == play.looked_at { 0 } else { -1 }}
    aria-label={words.tile_label(spot, sight, refusal is none)}
    // Unlike pointerenter, this isn't sent when the map moves under a resting mouse.
    on.pointermove={if not event.touch { play.look_at(spot) }}
    on.pointerdown={pointer.press_tile(spot, event)}
    on.focus={if not @is_away { play.look_at(spot) }}
    on.blur={@is_away = keys.has_left_page()}
    on.click={pointer.click_tile(spot, event)}
    on.keydown.enter={keys.hear_rain_key(event)}
    on.keydown.space.prevent={keys.hear_rain_key(event)}
  >
    <TileArt spot={spot} sight={sight}/>
  </g>
}

view Goal() {
  var is_away = false
  is_in_reach = play.season.reaches_mountains() and not play.season.is_over()
  live sign = rains_away(play.season).map(rains => words.sign(rains, play.season.days_left))

  <g
    class="goal"
    class.in-reach={is_in_reach}
    class.reached={play.season.ending() == :arrived}
    id="mountains"
    role="button"
    tabindex="0"
    aria-label={words.mountains_label(@sign)}
    on.pointermove={if not event.touch { play.face_mountains() }}
    on.focus={if not @is_away { play.face_mountains() }}
    on.blur={@is_away = keys.has_left_page()}
    on.pointerdown={pointer.press_mountains()}
    on.click={pointer.click_mountains(event)}
    on.keydown.enter={keys.hear_rain_key(event)}
    on.keydown.space.prevent={keys.hear_rain_key(event)}
  >
    <rect width="690" height="126" fill="transparent"/>
    <Mountains/>
    if is_in_reach {
      <g class="banner" transform="translate(345 88) rotate(-2)">
        <rect x="-150" y="-19" width="300" height="38" rx="8"/>
        <g transform="translate(-133 -10) scale(1.9)"><Letters text="Rain here to win"/></g>
      </g>
    }
    if @sign is some(sign) { <Signboard sign={sign}/> }
  </g>
}

// It stands north of the last row and west of the sun's face, and grows upward to take a warning.
view Signboard(sign: Sign) {
  lines = sign.lines()
  (width, height) = (20 * sign.distance.size + 20, 34 * lines.size + 10)
  is_red = sign.warning is not none

  <g
    class="sign"
    stroke={if is_red { "white" } else { "#1d1a20" }}
    transform="translate(290 {114 - height}) rotate(-1)"
  >
    <rect
      x={-width / 2}
      width={width}
      height={height}
      rx="8"
      fill={if is_red { "#c4201a" } else { "white" }}
    />
    for at, line in lines key at {
      <g class="line" transform="translate({4 - 10 * line.size} {11 + 34 * at}) scale(2.2)">
        <Letters text={line}/>
      </g>
    }
  </g>
}
