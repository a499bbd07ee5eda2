// How the years get shorter, and their rain weaker.
import json { Json }

import ./cards { Card }
import ./game { Year }
import ./season { Days, most_days }

// The rules that a game was begun under, and keeps to its end. The original ones have no drought,
// river or wells, and are only for games that were saved before those came.
pub type Edition = original | drought
pub Edition is Json

const year_lengths: List<Days> = [16, 14, 13, 12, 12]
const weakest_dealt = 2

pub fn Edition.days_in(self, year: Year) -> Days {
  match self {
    :original => most_days
    :drought => year_lengths[year - 1]
  }
}

// What's left of a card that's dealt in this year.
pub fn Edition.weaken(self, card: Card, year: Year) -> Card {
  match self {
    :original => card
    :drought => max(weakest_dealt, card - (year - 1))
  }
}
