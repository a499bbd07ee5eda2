// The game in progress.
import ./rules/game { Game }

pub var game = Game(u32(Random.below(1_000_000)))
pub live season = @game.season
