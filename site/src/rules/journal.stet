// What's saved. A game is kept as its moves and is played again through the rules when it's needed,
// so no saved text, however it was edited, can bring back a wall that the rules refuse.
import json { Json }
import ./game { Game, Move }
import ./hillsides { Hillside }
import ./score { score_of }

// `seed` is none unless the pieces were shuffled.
pub data Attempt { seed: u32? = none, moves: List<Move> = [] }

// The maps go by a hillside's name. `best` has the highest total reached with every herd settled.
pub data Journal {
  hillside: Hillside = :first_fold,
  attempts: Map<Text, Attempt> = Map(),
  best: Map<Text, Int> = Map(),
}

pub Journal is Json

pub fn Journal.attempt(self) -> Attempt { @attempts.get(@hillside.name) else Attempt {} }

pub fn Journal.game(self) -> Game {
  attempt = @attempt()
  var game = @hillside.deal(seed: attempt.seed)
  for move in attempt.moves {
    game.play(move) catch _ { continue }
  }

  game
}

pub fn Journal.play(edit self, move: Move) {
  claim if fails { identical(self, old self) }
  claim if succeeds { @attempt().moves == old @attempt().moves + [move] }
  claim @attempt().seed == old @attempt().seed
  claim differs_only_here(self, old self)

  // A best score is never lost or lowered.
  claim every name, total in old @best { @best.get(name) is some(kept) and kept >= total }

  var game = @game()
  game.play(move)
  @attempts.get_or_insert(@hillside.name, Attempt {}).moves.push(move)

  score = score_of(game.highland)
  if score.is_every_herd_settled() {
    @best[@hillside.name] = max(score.total(), @best.get(@hillside.name) else 0)
  }
}

pub fn Journal.undo(edit self) {
  spec before = old @attempt()
  claim @attempt().moves == before.moves[..max(0, before.moves.size - 1)]
  claim @attempt().seed == before.seed and @best == old @best
  claim differs_only_here(self, old self)

  if edit @attempts.get(@hillside.name) is some(attempt) { attempt.moves.pop() }
}

pub fn Journal.start_over(edit self, seed: u32?) {
  claim @attempt() == Attempt { seed } and @best == old @best
  claim differs_only_here(self, old self)

  @attempts[@hillside.name] = Attempt { seed }
}

// Both are open at the same hillside, and have the same game and best score on each of the others.
spec fn differs_only_here(a: Journal, b: Journal) -> Bool {
  a.hillside == b.hillside and every other: Hillside {
    if other != a.hillside {
      a.attempts.get(other.name) == b.attempts.get(other.name)
        and a.best.get(other.name) == b.best.get(other.name)
    }
  }
}
