import browser

import ../art/backdrop { Mountains, Sea, Sun }
import ../art/dyes { WetPaper }
import ../art/lettering { Letters }
import ../art/river { RiverArt }
import ../art/shapes
import ../art/tile_art { PotsArt, TileArt }
import ../keys
import ../play
import ../pointer
import ../ring { Target }
import ../rules/grid { Spot, all_spots }
import ../rules/river as rivers { River }
import ../rules/tile { Sight }
import ../words/labels
import ../words/sign { Sign, current_sign, mountains_label }
import ./weather { Monsoon, Pen, Rainfall }

pub view Continent() {
  <svg
    class="continent"
    viewBox="0 0 690 880"
    role="group"
    aria-label="The continent"
    on.mousedown={pointer.hold_focus(event)}
  >
    <WetPaper/>
    <Sun days_gone={play.season.terms.days - play.season.days_left}/>
    <Goal/>
    <Sea/>
    <text class="touch-hint" x="345" y="862">"Tap a tile to look at it, and again to rain."</text>
    for index, spot in all_spots key index {
      center = shapes.center(spot)
      <g transform="translate({center.x} {center.y})">
        if play.sight_at(spot) is some(sight) {
          <MapTile spot={spot} sight={sight}/>
        } else {
          <path class="undrawn" d={shapes.outline(spot)}/>
        }
      </g>
    }
    if play.season.river is some(river) { <RiverArt river={river}/> }
    match play.target {
      :tile(spot) => <TileRing spot={spot}/>
      :mountains => <MountainRing/>
    }
    if play.season.revealed_route() is some(route) { <RealRoute route={route}/> }
    if play.season.river is some(river) { <RiverPots river={river}/> }
    if play.season.ending() == :arrived { <Monsoon/> }
    if play.season.land.last_row() is some(row) { <Pen key={row} row={row}/> }
    if play.downpour is some(downpour) {
      <Rainfall key={labels.reference(downpour.spot)} downpour={downpour}/>
    }
  </svg>
}

view RealRoute(route: [Spot]) {
  trail = shapes.trail(route)

  <g class="route"><path class="rim" d={trail}/><path class="dots" d={trail}/></g>
}

// The route's dots would hide the pots that the river filled, so those are drawn again over it.
view RiverPots(river: River) {
  for filling in river.fillings {
    sight = play.sight_at(filling.town) else continue
    center = shapes.center(filling.town)
    <g class="river-pots" transform="translate({center.x} {center.y})">
      <PotsArt spot={filling.town} sight={sight}/>
    </g>
  }
}

view TileRing(spot: Spot) {
  center = shapes.center(spot)

  <path
    class="lens-ring"
    transform="translate({center.x} {center.y}) scale(1.13)"
    d={shapes.outline(spot)}
  />
}

view MountainRing() {
  <rect class="mountain-ring" x="7" y="7" width="676" height="119" rx="12"/>
}

// A tile or the mountains, as something to aim at and rain on.
view TargetButton(target: Target, children: view(), ...g) {
  // What loses the focus to another tab or window gets it back on the player's return. That mustn't
  // take the ring from wherever the mouse has led it.
  var is_away = false

  <g
    ...
    id={target.id()}
    role="button"
    // Tab stops at the mountains, and at just one tile.
    tabindex={if target is :tile(spot) and spot != play.lens_spot { -1 } else { 0 }}
    // Unlike pointerenter, this isn't sent when the map moves under a resting mouse.
    on.pointermove={if not event.touch { play.aim_at(target) }}
    on.pointerdown={pointer.press(target, event)}
    on.click={pointer.click(target, event)}
    on.focus={if not @is_away { play.aim_at(target) }}
    on.blur={@is_away = not document.has_focus()}
    on.keydown.enter={keys.hear_rain_key(event)}
    on.keydown.space.prevent={keys.hear_rain_key(event)}
  >
    children()
  </g>
}

view MapTile(spot: Spot, sight: Sight) {
  refusal = play.season.refusal_at(spot)

  <TargetButton
    target={:tile(spot)}
    class="tile"
    class.in-reach={refusal is none}
    class.far={refusal == :out_of_reach}
    style.animation-delay="{300 + 160 * spot.column}ms"
    aria-label={labels.tile_label(spot, sight, refusal is none)}
  >
    <TileArt spot={spot} sight={sight}/>
  </TargetButton>
}

view Goal() {
  is_in_reach = play.season.reaches_mountains() and not play.season.is_over()
  live sign = current_sign(play.season)

  <TargetButton
    target={:mountains}
    class="goal"
    class.in-reach={is_in_reach}
    class.reached={play.season.ending() == :arrived}
    aria-label={mountains_label(@sign)}
  >
    <rect width="690" height="126" fill="transparent"/>
    <Mountains/>
    if is_in_reach {
      <g class="banner" transform="translate(345 88) rotate(-2)">
        <rect x="-150" y="-19" width="300" height="38" rx="8"/>
        <g transform="translate(-133 -10) scale(1.9)"><Letters text="Rain here to win"/></g>
      </g>
    }
    if @sign is some(sign) { <Signboard sign={sign}/> }
  </TargetButton>
}

// It stands north of the last row and west of the sun's face, and grows upward to take a warning.
view Signboard(sign: Sign) {
  lines = sign.lines()
  (width, height) = (20 * sign.distance.size + 20, 34 * lines.size + 10)
  is_red = sign.warning is not none

  <g
    class="sign"
    stroke={if is_red { "white" } else { "#1d1a20" }}
    transform="translate(290 {114 - height}) rotate(-1)"
  >
    <rect
      x={-width / 2}
      width={width}
      height={height}
      rx="8"
      fill={if is_red { "#c4201a" } else { "white" }}
    />
    for at, line in lines key at {
      <g class="line" transform="translate({4 - 10 * line.size} {11 + 34 * at}) scale(2.2)">
        <Letters text={line}/>
      </g>
    }
  </g>
}
