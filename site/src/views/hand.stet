import ../art/cloud { Cloud }
import ../art/lettering { Lettering }
import ../play
import ../rules/cards { Card, card_name }

pub view Hand() {
  <section class="hand" aria-label="Your rain">
    <h2 class="caption">
      "Your rain " <span id="drops">{play.season.hand.sum().with_noun("drop", "drops")}</span>
    </h2>
    <div class="cards">
      for place, card in play.season.hand key place {
        <button
          class="plain rain-card"
          aria-label="{card_name(card)} {card}"
          aria-pressed={place == play.place}
          on.click={play.choose(place)}
        >
          <CardFace key={card} card={card}/>
        </button>
      }
    </div>
  </section>
}

view CardFace(card: Card) {
  <span class="strength"><Lettering text="{card}"/></span>
  <svg viewBox="-31 -24 62 60" aria-hidden="true"><Cloud card={card}/></svg>
  <span class="name">{card_name(card)}</span>
}
