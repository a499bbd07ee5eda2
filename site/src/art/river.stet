// The river keeps to the gaps between tiles, so that it hides no drawing or pot. It runs right
// round each town that it filled.
import ../rules/grid { Spot, column_count, row_count }
import ../rules/river { River }
import ./shapes { Point }

// A corner where tiles meet, on the zigzag south of this row.
data Corner { row: Int, easting: Int }

// All of the banks are drawn before any water, so that the streams join up.
type Layer = banks | water

const spring = Point { x: 342.0, y: 84.0 }

// This is past the coast, but short of the hint that a touch screen shows.
const open_sea = 832.0

// A gap leads south from the southern tip of each tile.
fn Corner.is_tip(self) -> Bool { (@row + @easting) % 2 == 0 }

fn Corner.point(self) -> Point {
  level = shapes.grid_point(@row, @easting)
  Point { ..level, y: level.y + (if @is_tip() { 50.0 } else { 25.0 }) }
}

fn Corner.step_toward(self, goal: Corner) -> Corner {
  if @row > goal.row and @is_tip() { return Corner { ..self, row: @row - 1 } }
  goes_east = if goal.easting == @easting {
    @easting < column_count
  } else {
    goal.easting > @easting
  }

  Corner { ..self, easting: @easting + (if goes_east { 1 } else { -1 }) }
}

fn flow(edit corners: List<Corner>, goal: Corner) {
  while corners.last() is some(here) and here != goal { corners.push(here.step_toward(goal)) }
}

fn top_of(town: Spot) -> Corner { Corner { row: town.row + 1, easting: town.easting() } }

fn course(river: River) -> List<Point> {
  var corners: List<Corner> = [Corner { row: row_count, easting: 6 }]
  for filling in river.fillings { flow(edit corners, top_of(filling.town)) }
  if river.drops_to_sea == 0 { return [spring] + corners.map(corner => corner.point()) }

  mouth = Corner { row: 0, easting: corners[corners.size - 1].easting }
  flow(edit corners, mouth)
  [spring] + corners.map(corner => corner.point()) + [Point { ..mouth.point(), y: open_sea }]
}

pub view RiverArt(river: River) {
  stream = shapes.meander(course(river))

  <g class="river" aria-hidden="true">
    for layer in Layer.all {
      <g class={layer.name}>
        <path class="stream" pathLength="1" d={stream}/>
        for filling in river.fillings {
          center = shapes.center(filling.town)
          <path
            class="moat"
            transform="translate({center.x} {center.y}) scale(1.1)"
            d={shapes.outline(filling.town)}
          />
        }
      </g>
    }
  </g>
}
