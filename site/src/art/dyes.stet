// How a wet edge creeps apart into color.
import ../rules/grid { Spot }
import ../rules/ink { Dye }
import ../rules/tile { Bleed }
import ./shapes

// Each dye also has a mark, for anyone who can't tell the colors apart.
table mark(dye: Dye) -> Str {
  :violet => "M0-4.5 3.6 0 0 4.5-3.6 0Z"
  :blue   => "M-3.3 0a3.3 3.3 0 1 0 6.6 0 3.3 3.3 0 1 0-6.6 0Z"
  :yellow => "M0-4 4 3H-4Z"
  :red    => "M-1.2-4h2.4v2.8H4v2.4H1.2V4h-2.4V1.2H-4v-2.4h2.8Z"
}

// The filter that pulls a stain along the paper's fibers. The page draws it once.
pub view WetPaper() {
  <filter
    id="wet-paper"
    x="-25%"
    y="-20%"
    width="150%"
    height="140%"
    color-interpolation-filters="sRGB"
  >
    <feTurbulence type="fractalNoise" baseFrequency="0.09 0.3" numOctaves="2"/>
    <feDisplacementMap in="SourceGraphic" scale="6" xChannelSelector="R" yChannelSelector="G"/>
    <feGaussianBlur stdDeviation="0.5"/>
  </filter>
}

pub view Stain(spot: Spot, bleed: Bleed) {
  angle = 60 * Int(bleed.side)

  <g class="stain dye-{bleed.dye.name}" transform="rotate({angle})">
    <g class="creep">
      <path class="halo" d={shapes.stain(spot, bleed.side, 27.0)}/>
      <path class="front" d={shapes.stain(spot, bleed.side, 20.0)}/>
      <path class="core" d={shapes.stain(spot, bleed.side, 11.0)}/>
    </g>
  </g>
}

pub view EdgeMark(bleed: Bleed) {
  angle = 60 * Int(bleed.side)

  <path
    class="mark dye-{bleed.dye.name}"
    transform="rotate({angle}) translate(36 0) rotate({-angle})"
    d={mark(bleed.dye)}
  />
}

pub view Swatch(dye: Dye) {
  <svg class="swatch dye-{dye.name}" viewBox="-8 -8 16 16" role="img" aria-label={dye.name}>
    <path d="M-7-2C-7-8 3-9 6-5S9 6 2 7-8 5-7-2Z"/>
    <path class="mark" d={mark(dye)}/>
  </svg>
}
