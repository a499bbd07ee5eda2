// Simple players for the tests. They see only what a person would.
import ./drought { Edition }
import ./game { Game, Move }
import ./grid { Spot, all_spots }
import ./season { Season }

// A guess, out of 100, that rain on this spot would rise again.
fn trust(season: Season, spot: Spot, reads_ink: Bool) -> Int {
  sight = season.sight_at(spot) else return 0
  kinds = sight.possibilities()
  if not reads_ink { return 60 }
  if not kinds.any(kind => kind.is_real) { return 0 }
  120 - 20 * kinds.size
}

// Heads north by the likeliest tile, risking its weakest card and saving its strongest for sure
// lakes.
pub fn choose_move(season: Season, reads_ink: Bool = true) -> Move {
  if season.is_over() { return :next_year }
  if season.reaches_mountains() { return :mountains }
  open = all_spots.filter(spot => {
    is_new = season.refusal_at(spot) is none and not season.land.is_watered(spot)
    is_new and trust(season, spot, reads_ink) > 0
  })

  best = open.max_by(spot => 25 * spot.row + trust(season, spot, reads_ink))
    else panic("the Dry left no way north")
  is_sure = trust(season, best, reads_ink) == 100
  is_sure_lake = is_sure and season.sight_at(best)?.drawing == :lake
  card = (if is_sure_lake { season.hand.max() } else { season.hand.min() }) else panic("no cards")
  :rain(season.hand.find(card) else panic("no such card"), best)
}

pub fn play_through(edition: Edition, seed: u32, reads_ink: Bool) -> Game {
  var game = Game(edition, seed)
  while not game.is_over() { game.play(choose_move(game.season, reads_ink)) }
  game
}
