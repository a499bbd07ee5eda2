// What moves over the map: falling rain, a mirage coming apart, and the Dry's pen.
import ../art/cloud { Cloud }
import ../art/lettering { Letters }
import ../art/shapes
import ../art/tile_art { TileArt }
import ../play { Downpour }
import ../pointer
import ../rules/grid { Row, Spot, row_count }

pub view Rainfall(downpour: Downpour) {
  center = shapes.center(downpour.spot)

  <g class="rainfall" transform="translate({center.x} {center.y})" aria-hidden="true">
    if not downpour.kind.is_real {
      // The tile grows, so one near the border has to move inward to stay on the paper.
      (east, south) = (center.x.clamp(130.0, 560.0) - center.x, min(center.y, 735.0) - center.y)
      <g
        class="dissolving"
        style.--east="{east}px"
        style.--south="{south}px"
        role="presentation"
        on.pointerdown={pointer.press_mirage()}
        on.click={pointer.click_mirage(event)}
      >
        <TileArt spot={downpour.spot} sight={downpour.before}/>
      </g>
    }
    for streak in 0..6 + 2 * downpour.card {
      <path
        class="streak"
        style.animation-delay="{streak * 137 % 400}ms"
        d="M{streak * 23 % 60 - 24} -48l-2 11"
      />
    }
    <g class="cloud"><Cloud card={downpour.card}/></g>
  </g>
}

// The pen runs along the row that's just been laid, and is then put down beyond it.
pub view Pen(row: Row) {
  <g transform="translate(0 {shapes.center(Spot { row, column: 0 }).y})" aria-hidden="true">
    <g class="pen" class.finished={row == row_count - 1}>
      <path class="nib" d="M0 0 16-6V6Z"/>
      <path class="collar" d="M16-7 36-14V14L16 7Z"/>
      <rect class="barrel" x="36" y="-17" width="196" height="34" rx="7"/>
      <rect class="band" x="64" y="-16" width="132" height="32"/>
      <g class="brand-name" transform="translate(76 -9) scale(1.8)"><Letters text="The Dry"/></g>
    </g>
  </g>
}

// The rain that sweeps the whole map once the mountains are reached.
pub view Monsoon() {
  <g class="monsoon" aria-hidden="true">
    for streak in 0..90 {
      <path
        class="streak"
        style.animation-delay="{streak * 137 % 700}ms"
        d="M{streak * 263 % 700} {streak * streak * 71 % 820}l-3 18"
      />
    }
    for (x, y) in [(130, 40), (268, 46), (425, 36), (560, 52)] key x {
      <g class="settled-cloud" transform="translate({x} {y}) scale(1.6)"><Cloud card={9}/></g>
    }
  </g>
}
