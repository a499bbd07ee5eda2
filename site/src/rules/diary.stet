// A game is saved as its edition, its seed and its moves. Reading it back plays those moves by the
// rules, so no saved text can produce a map that breaks them.
import json { Json }

import ./drought { Edition }
import ./game { Game, Move }

// A save that names no edition is from before the drought. So begin a game with `Diary.new`.
pub data Diary is Json { seed: u32, moves: List<Move> = [], edition: Edition = :original }

pub fn Diary.new(seed: u32) -> Diary { Diary { seed, edition: :drought } }

pub fn Diary.with_move(take self, move: Move) -> Diary {
  claim result == Diary { ..old self, moves: old @moves + [move] }

  @moves.push(move)
  self
}

// A move that the rules refuse changes nothing, and the rest are still played.
pub fn Diary.replay(self) -> Game {
  var game = Game(@edition, @seed)
  for move in @moves {
    game.play(move) catch _ { continue }
  }

  game
}
