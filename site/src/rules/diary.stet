// A game is saved as its seed and its moves. Reading it back plays those moves by the rules, so no
// saved text can produce a map that breaks them.
import json { Json }

import ./game { Game, Move }

pub data Diary is Json { seed: u32, moves: List<Move> = [] }

// A move that the rules refuse changes nothing, and the rest are still played.
pub fn Diary.replay(self) -> Game {
  var game = Game(@seed)
  for move in @moves {
    game.play(move) catch _ { continue }
  }

  game
}
