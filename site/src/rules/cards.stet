// A rain card is just its strength, in drops.
import random { Rng }

import ./grid { row_count }
import ./ink { Kind }

pub const strongest = 9
pub const pots_in_town = 3

pub type Card = Int where 1 <= it <= strongest

// The drops that stay where a card falls. A lake is the cheapest place for a strong card, which is
// what makes a false one so dangerous.
pub fn drops_kept(card: Card, kind: Kind) -> Card {
  match kind {
    :lake => 1
    :forest => (card + 2) / 3
    :town => (card + 1) / 2
    :dunes | :salt | :stones => card
  }
}

// The card that comes back. A single drop is too little to rise from anywhere.
pub fn risen(card: Card, kind: Kind) -> Card? {
  claim (result is not none) == (kind.is_real and card > 1)
  claim if result is some(weaker) { weaker < card }
  claim if result is some(weaker) { sure_plays(weaker) >= sure_plays(card) - 1 }

  Card.of(card - drops_kept(card, kind))
}

pub table card_name(card: Card) -> Str {
  1     => "Drip"
  2..=3 => "Drizzle"
  4..=5 => "Shower"
  6..=7 => "Storm"
  else  => "Deluge"
}

// How many times a card can be played on real land, if it always falls on the thirstiest.
pub spec fn sure_plays(card: Card) -> Int {
  match card {
    1 => 1
    2..=3 => 2
    4..=7 => 3
    else => 4
  }
}

// Every hand holds the same water, shared out differently among its cards.
pub fn deal(edit rng: Rng) -> List<Card> {
  // That's enough for every row and the mountains.
  claim result.sum(sure_plays) > row_count

  hands: List<List<Card>> = [
    [2, 4, 6, 8, 9],
    [3, 4, 6, 7, 9],
    [3, 5, 6, 7, 8],
    [3, 5, 5, 7, 9],
    [4, 4, 5, 8, 8],
    [4, 5, 5, 6, 9],
  ]

  hands[rng.below(hands.size)]
}
