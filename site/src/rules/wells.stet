// A town that ends a year with full pots has a well for the next, which gives once.
import ./cards { Card, risen }

pub type Well = full | used

// A well always gives back the day, and gives a card too if there's room for it.
pub type WellGift = day | day_and_card

pub const well_card: Card = 4
const most_cards = 6

// A card that's used up on the town leaves room for the well's.
pub fn well_gift(cards_held: Size, played: Card) -> WellGift {
  cards_left = if risen(played, :town) is none { cards_held - 1 } else { cards_held }
  if cards_left < most_cards { :day_and_card } else { :day }
}
