// What the Dry draws inside a tile, centered on the origin.
import ../rules/cards { pots_in_town }
import ../rules/ink { Drawing, Kind }
import ../rules/wells { Well }

pub view Scene(drawing: Drawing, water: Int = 0) {
  <g class="scene">
    match drawing {
      :lake => <Lake/>
      :forest => <Forest/>
      :town => <Town full_pots={water}/>
    }
  </g>
}

// What's left when a mirage has gone.
pub view Wasteland(kind: Kind) {
  match kind {
    :dunes => <path d="M-26 6q14-22 30-2M-4-5q12-16 28 3M-16 19q18-18 38-3M-11-4q4 6 0 11"/>
    :salt => <path d="M-25-4l13 3 9-9-2-12M-3-10 11-4l11-9M11-4 8 9l14 6M8 9l-14 4-3 10M-6 13l-6-14M-6 13l-16-1"/>
    :stones => <path d="M-23 12l3-13 11-4 8 8-1 9ZM3 6l2-17 10-5 8 9-1 13ZM4 21l3-6h7l3 6ZM-14-14l3-5 6 1 1 4Z"/>
    :lake | :forest | :town => {}
  }
}

view Lake() {
  <g class="scenery">
    <path class="pool" d="M-27 4C-30-6-17-9-7-8S14-12 23-6 30 11 19 16 2 17-7 19-25 15-27 4Z"/>
    <path
      class="fine"
      d="M-19 9q3 3 6 0 3 3 6 0M4 11q3 3 6 0 3 3 6 0M20-8l1-11M24-5l4-10M16-9l-2-7"
    />
    <path class="wood" d="M-16-3h25l-5 6h-15Z"/>
  </g>
  <Person x={-4} y={-5}/>
}

view Forest() {
  <g class="scenery">
    <path class="leaves" d="M7-29-2-15h4L-6-3H20L12-15h4Z"/>
    <path class="leaves" d="M-22 4c-9-1-9-11-3-13-1-10 13-12 15-3 8 1 8 13 0 15-3 4-9 4-12 1Z"/>
    <path d="M-16-3v21M-16 9l4-4M7-3v9"/>
    <path class="fine" d="M-6 22l-1-4M-3 22l1-5M-22 18h11"/>
  </g>
  <Person x={17} y={22}/>
}

view Town(full_pots: Int) {
  <g class="scenery">
    <path class="wall" d="M-18 4v-15h16V4ZM-2 4v-19h19V4Z"/>
    <path class="roof" d="M-21-11l11-10 8 8v2ZM-2-15c0-14 19-14 19 0Z"/>
    <path class="fine" d="M7.5-26v-5M4.5 4v-7a3 3 0 0 1 6 0v7M-10-5v3"/>
    <Pots full_pots={full_pots}/>
  </g>
  <Person x={-26} y={15}/>
  <Person x={26} y={13}/>
}

pub view Pots(full_pots: Int) {
  for pot in 0..pots_in_town {
    <path
      class="pot"
      class.full={pot < full_pots}
      transform="translate({12 * pot - 12} 12)"
      d="M-3.5 0h7l-1.5 2.5c5 3 3 8.5-2 8.5s-7-5.5-2-8.5Z"
    />
  }
}

// A well stands below the flag and east of the pots, inside the ring of the dyes' marks.
pub view TownWell(well: Well) {
  <g class="well scenery" class.full={well == :full} transform="translate(16.5 11)">
    <path class="shaft" d="M-12.5 0v9c0 5.5 25 5.5 25 0V0Z"/>
    <path class="mouth" d="M-12.5 0c0-6 25-6 25 0S-12.5 6-12.5 0Z"/>
    <path class="stonework" d="M-12.5 5c2 5 23 5 25 0M-5 4.5v4M5 4.5v4M0 9v4"/>
    <path d="M-10-2v-8M10-2v-8"/>
    <path class="stonework" d="M0-10v9"/>
    <path class="wood" d="M-12.5-10-7-14H7l5.5 4Z"/>
  </g>
  <g transform="scale(0.7)"><Person x={0} y={55}/></g>
}

// People stand with their backs to the player. Each has a face under the hair, for when they turn.
view Person(x: Int, y: Int) {
  <g class="person" transform="translate({x} {y})">
    <path class="arms" d="M-5.5-5-2-10h4l3.5 5"/>
    <path class="raised-arms" d="M-7.5-16-2-9h4l5.5-7"/>
    <path class="coat" d="M0-12l-3.5 9h7ZM-1.5-3v3M1.5-3v3"/>
    <circle class="face" cy="-15.5" r="4.2"/>
    <path class="eyes" d="M-1.5-16.3v.6M1.5-16.3v.6M0-13.5v.1"/>
    <circle class="hair" cy="-15.5" r="4.2"/>
  </g>
}
