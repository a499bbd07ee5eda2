// The parts of the map that are there before the Dry draws anything.

pub view Mountains() {
  <g class="range">
    <path
      class="far"
      d="M14 126 62 78l30 22 48-52 52 50 60-40 50 36 90-30 54 22 44-44 58 52 52-30 76 62Z"
    />
    for (x, size) in [(88, 0.62), (606, 0.66), (205, 0.86), (478, 0.8), (342, 1.08)] key x {
      <g transform="translate({x} 126) scale({size})">
        <path class="rock" d="M-96 0-44-58l12 8L2-104 36-58l10-5L98 0"/>
        <path class="snow" d="M2-104-23-64l14-5 8 13 11-14 18 2Z"/>
        <path class="crag" d="M8-44l12 16-5 14M42-38l16 24M-46-30l-12 18"/>
      </g>
    }
  </g>
}

pub view Sea() {
  <g class="sea">
    for (y, shift) in [(796, 0), (828, -25), (852, -10)] key y {
      <path d="M{shift - 20} {y}{"q25 16 50 0".repeat(15)}V900H-50Z"/>
    }
  </g>
}

// The Dry's own face, which climbs from behind the mountains as the season runs out.
pub view Sun(days_gone: Int) {
  <g class="sun" style.translate="548px {74 - 2 * days_gone}px">
    for ray in 0..12 { <path transform="rotate({30 * ray})" d="M0-31v-8"/> }
    <circle r="24"/>
    <path class="features" d="M-15-6h11M4-6h11M-10-5v3M9-5v3M-7 11q9 3 16-4"/>
  </g>
}
