import icons { Icon }
import widgets/dialog

import ../play
import ../sound
import ./help { Help }

pub view Toolbar() {
  var shows_help = false

  <div class="toolbar">
    <button class="tool" on.click={@shows_help = true}>"How to play"</button>
    <button class="tool" on.click={await offer_new_game()}>"New game"</button>
    <button class="tool" aria-label="Sound" aria-pressed={sound.is_on} on.click={sound.toggle()}>
      <Icon name={if sound.is_on { icons.volume_2 } else { icons.volume_x }}/>
    </button>
  </div>
  if @shows_help { <Help on.close={@shows_help = false}/> }
  <dialog.ConfirmDialog/>
}

fn offer_new_game() {
  is_wanted = play.game.is_over()
    or await dialog.confirm(
      "Leave this continent?",
      detail: "This game will be lost, and you'll start from year 1 on a new map.",
      accept: "Leave",
      is_destructive: true,
    )

  if is_wanted { play.new_continent() }
}
