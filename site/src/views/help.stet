import widgets/dialog
import widgets/shortcuts

import ../art/lettering { Lettering }
import ../art/tile_art { TileArt }
import ../keys
import ../play
import ../rules/grid { Spot }
import ../rules/ink { Kind }
import ../rules/tile { Dampness, Sketch, Tile }

pub view Help(on.close) {
  <dialog.Dialog class="help" aria-label="How to play" on.close={on.close()}>
    <h2 tabindex="-1" autofocus><Lettering text="How to play"/></h2>
    <p>
      "You are the monsoon, and have {play.season.terms.days} days to rain on the northern mountains. "
      "Each day, play a card on the coast, or on or beside land that you've watered. "
      "The mountains need a card too, so keep one for them. "
      "Their sign counts the fewest rains that could get you there, round the mirages that you can tell so far, and turns red if that's more than your days. "
      "Get there in three years out of five to beat the Dry."
    </p>
    <p>
      <strong>"Real land gives some rain back. "</strong>
      "A lake keeps one drop, a forest a third and a town half, rounded up. "
      "The rest rises as a weaker card, but a 1 is used up anywhere. A mirage takes it all, and leads nowhere."
    </p>
    <p>
      <strong>"The ink tells them apart. "</strong>
      "Every black is two dyes, and each downpour wets one more edge of every neighboring tile. "
      "If you're unsure, rain beside a tile again, or risk a small card on it."
    </p>
    <div class="examples">
      <Example kind={:lake} dampness={:dry} caption="Dry ink. Is it a lake?"/>
      <Example
        kind={:lake}
        dampness={:one(:south_west)}
        caption="Violet: a lake, dunes or stones."
      />
      <Example
        kind={:lake}
        dampness={:two(:south_west, :south_east)}
        caption="With blue, it's a real lake."
      />
      <Example
        kind={:dunes}
        dampness={:two(:south_west, :south_east)}
        caption="With yellow, it's only dunes."
      />
    </div>
    <p>
      <strong>"Towns remember. "</strong>
      "Water a real one, and it's there next year under a green flag. "
      "Skip it, and it returns as a mirage under a torn flag. "
      "Fill all three pots, and it sends a wind that you can play this year for free."
    </p>
    if play.game.edition == :drought { <DroughtRules/> }
    <p>
      <strong>"The Dry plays fair. "</strong>
      "Its ink never lies, it can't see your hand or change a laid tile, and it always leaves a real route north."
    </p>
    <details>
      <summary>"Touch and keys"</summary>
      <p>
        "Tap a tile to look at it, and again to rain on it. "
        "On a keyboard, Enter rains once the arrows have picked a tile. "
        "It rains where the blue ring is, which the mouse or the arrows can also take to the mountains."
      </p>
      <shortcuts.Sheet commands={keys.commands}/>
    </details>
    <button class="primary" on.click={on.close()}>"Back to the map"</button>
  </dialog.Dialog>
}

view DroughtRules() {
  <p>
    <strong>"The drought deepens. "</strong>
    "The five years have 16, 14, 13, 12 and 12 days. "
    "Each year, your cards are dealt a drop weaker, but never below 2."
  </p>
  <p>
    <strong>"A win sends a river. "</strong>
    "When you rain on the mountains, every drop in your hand runs down to the real towns that had rain this year. "
    "It fills their empty pots, a drop to a pot, from north to south and from west to east. "
    "Those pots score, but send no wind."
  </p>
  <p>
    <strong>"Full towns dig wells. "</strong>
    "A town that ends a year with three full pots, won or lost, has a well for the next. "
    "Your first rain there takes no day, and adds a 4 to your hand, unless that would be a seventh card. "
    "Fill its pots again to keep the well another year."
  </p>
}

view Example(kind: Kind, dampness: Dampness, caption: Str) {
  tile = Tile { sketch: Sketch { kind, drawing: :lake }, dampness }

  <figure>
    <svg viewBox="-48 -51 96 102" aria-hidden="true">
      <TileArt spot={Spot { row: 0, column: 1 }} sight={tile.bare_sight()}/>
    </svg>
    <figcaption>{caption}</figcaption>
  </figure>
}
