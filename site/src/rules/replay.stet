// Getting a game back from its saved moves.
import ./game { Game, Move }

// `moves` are the ones that `game` was played by. If the rules refused a saved move, that one and
// all after it are left out, since they may no longer mean what the player chose.
pub data Replay { game: Game, moves: List<Move>, is_cut_short: Bool }

pub fn replay_of(dealt: Game, saved: [Move]) -> Replay {
  claim result.moves.size <= saved.size and result.moves == saved[..result.moves.size]
  claim played_out(dealt, result.moves) == result.game
  claim result.is_cut_short == (result.moves.size < saved.size)
  claim result.is_cut_short == (played_out(dealt, saved) is none)
  claim if result.is_cut_short { played_out(dealt, saved[..result.moves.size + 1]) is none }

  var game = dealt
  for i, move in saved {
    invariant played_out(dealt, saved[..i]) == game

    game.play(move) catch _ {
      proof refusal_is_final(dealt, saved, i + 1)
      return Replay { game, moves: saved[..i], is_cut_short: true }
    }
  }

  Replay { game, moves: saved, is_cut_short: false }
}

// The game after all of these moves, or none if the rules refuse any.
pub spec fn played_out(dealt: Game, moves: [Move]) -> Game? {
  last = moves.last() else return dealt
  var game = try played_out(dealt, moves[..moves.size - 1])
  game.play(last) catch _ { return none }
  game
}

// No later move can make up for one that's refused.
proof fn refusal_is_final(dealt: Game, moves: [Move], count: Int) {
  require 0 <= count <= moves.size and played_out(dealt, moves[..count]) is none
  claim played_out(dealt, moves) is none

  if count < moves.size { refusal_is_final(dealt, moves[..moves.size - 1], count) }
}
