// Playing by keyboard.
import browser
import widgets/shortcuts { Command, Keys }

import ./play
import ./rules/grid { Column, Row, Spot, row_count }

pub type Order = north | south | west | east | next_card

pub const commands: List<Command<Order>> = [
  Command { id: :north, label: "Look north", keys: "up" },
  Command { id: :south, label: "Look south", keys: "down" },
  Command { id: :west, label: "Look west", keys: "left" },
  Command { id: :east, label: "Look east", keys: "right" },
  Command { id: :next_card, label: "Pick the next card", keys: "c" },
]

var listener = shortcuts.Listener()

pub fn hear(event: KeyEvent) {
  order = @listener.press(event, commands) else return
  match order {
    :north => step(1, 0)
    :south => step(if play.faces_mountains { 0 } else { -1 }, 0)
    :west => step(0, -1)
    :east => step(0, 1)
    :next_card =>
      play.choose(if play.place + 1 < play.season.hand.size { play.place + 1 } else { 0 })
  }
}

// Enter or Space on the map. Rain can't be taken back, so a key that's held down counts only once.
pub fn hear_rain_key(event: KeyEvent) {
  if event.repeat { return }
  if play.faces_mountains { play.rain_on_mountains() } else { play.rain_on(play.looked_at) }
}

// What loses the focus to another tab or window gets it back on the player's return. That mustn't
// take the ring from wherever the mouse has led it.
pub fn has_left_page() -> Bool { not document.has_focus() }

// Moving the focus isn't enough. The mouse leaves it behind, so it may be there already.
fn step(northward: Int, eastward: Int) {
  (row, column) = (play.looked_at.row + northward, play.looked_at.column + eastward)
  if row == row_count or (northward > 0 and play.faces_mountains) {
    play.face_mountains()
    return Window.focus("mountains")
  }

  spot = laid_spot(row, column) else play.looked_at
  play.look_at(spot)
  Window.focus("tile-{spot.row}-{spot.column}")
}

fn laid_spot(row: Int, column: Int) -> Spot? {
  spot = Spot { row: try Row.of(row), column: try Column.of(column) }
  if play.sight_at(spot) is none { none } else { spot }
}
