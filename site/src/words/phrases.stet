// Scraps of a sentence that several parts of the page use.
import ../rules/cards { Card }
import ../rules/tile { Sight }

internal fn dyes(sight: Sight) -> Text { sight.bleeds.map(bleed => bleed.dye.name).join(" and ") }

internal fn with_article(card: Card) -> Text {
  if card == 8 { "an 8" } else { "a {card}" }
}
