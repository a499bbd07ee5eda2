// Playing by keyboard.
import widgets/shortcuts { Command, Keys }

import ./play

pub type Order = north | south | west | east | next_card

pub const commands: List<Command<Order>> = [
  Command { id: :north, label: "Look north", keys: "up" },
  Command { id: :south, label: "Look south", keys: "down" },
  Command { id: :west, label: "Look west", keys: "left" },
  Command { id: :east, label: "Look east", keys: "right" },
  Command { id: :next_card, label: "Pick the next card", keys: "c" },
]

var listener = shortcuts.Listener()

pub fn hear(event: KeyEvent) {
  order = @listener.press(event, commands) else return
  match order {
    :north => step(1, 0)
    :south => step(-1, 0)
    :west => step(0, -1)
    :east => step(0, 1)
    :next_card =>
      play.choose(if play.place + 1 < play.season.hand.size { play.place + 1 } else { 0 })
  }
}

// Enter or Space on the map. Rain can't be taken back, so a key that's held down counts only once.
pub fn hear_rain_key(event: KeyEvent) {
  if not event.repeat { play.rain_on(play.target) }
}

// Moving the focus isn't enough. The mouse leaves it behind, so it may be there already.
fn step(northward: Int, eastward: Int) {
  target = play.ring.step(northward, eastward, play.season)
  play.aim_at(target)
  Window.focus(target.id())
}
