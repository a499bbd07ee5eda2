// Playing by mouse, finger or stylus.
import browser

import ./play
import ./ring { Target }

type Purpose = look | rain | dismiss

// What a press is for is settled as it begins, since a mirage may be gone when the finger lifts.
var purpose = Purpose.rain

// A tap that only looked may be followed at once by one that rains.
var has_only_looked = false

// A finger can't hover, and nor can every stylus, so a first tap only moves the lens.
pub fn press(target: Target, event: PointerEvent) {
  is_new_tile = target is :tile(spot) and play.ring != :on_tile(spot)
  @purpose = if (event.touch or event.pen) and is_new_tile { :look } else { :rain }
}

pub fn press_mirage() { @purpose = :dismiss }

// The lens follows the focus, and a tap rains on the tile under the lens. So a press that dismisses
// a mirage mustn't give the focus to what was behind it.
pub fn hold_focus(event: PointerEvent) {
  if @purpose == :dismiss or event.click_count > 1 { event.prevent_default() }
}

pub fn click(target: Target, event: PointerEvent) {
  wanted = end_press(event) else return
  if target is :tile(_) {
    if wanted == :dismiss { return play.dismiss_mirage() }
    play.aim_at(target)
  }

  if wanted == :rain { play.rain_on(target) }
}

pub fn click_mirage(event: PointerEvent) {
  if end_press(event) is not none { play.dismiss_mirage() }
}

// Gives none for the second half of a double click or tap. Stet drops one that lands on something
// new, but only for half a second, and a slow mouse or a busy phone can take longer.
fn end_press(event: PointerEvent) -> Purpose? {
  // A screen reader's click may come with no press before it.
  wanted = replace(edit @purpose, :rain)
  if event.click_count > 1 and not @has_only_looked { return none }
  @has_only_looked = wanted == :look
  if is_over_mirage(event) { :dismiss } else { wanted }
}

// A mouse's click goes to the tile that it began on, even if a mirage has since grown over that.
fn is_over_mirage(event: PointerEvent) -> Bool {
  play.downpour?.kind.is_real == false
    and document.element_from_point(event.client_x, event.client_y)?.closest(".dissolving")
      is not none
}
