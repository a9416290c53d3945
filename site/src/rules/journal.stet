// What's saved. A game is kept as its moves and is played again through the rules when it's needed,
// so no saved text, however it was edited, can bring back a wall that the rules refuse.
import json { Json }
import ./far { FarNumber, far_numbers }
import ./game { Move }
import ./hillsides { Hillside }
import ./near { Near }
import ./replay { Replay, played_out, replay_of }
import ./score { score_of }
import ./way { first_moves_lead_there }

// `seed` is none unless the pieces were shuffled.
pub data Attempt { seed: u32? = none, moves: List<Move> = [] }

pub data WouldLoseGame {}

// The maps go by a hillside's name. `best` has the highest total reached with every herd settled.
// `far` is the hillside that's open, or else `near` is. They're saved apart so that a tab left open
// since before there were far hillsides can still read the save, and doesn't start it afresh.
pub data Journal {
  near: Near = :first_fold,
  far: FarNumber? = none,
  attempts: Map<Text, Attempt> = Map(),
  best: Map<Text, Int> = Map(),
}

pub Journal is Json { near as "hillside" }

// The one that's open. Any tab can change that at any time, so whatever changes a game is told
// which one the player meant.
pub fn Journal.hillside(self) -> Hillside {
  if @far is some(number) { :far(number) } else { :near(@near) }
}

pub fn Journal.go_to(edit self, place: Hillside) {
  claim @hillside() == place and @attempts == old @attempts and @best == old @best

  match place {
    :near(near) => (@near, @far) = (near, none)
    :far(number) => @far = number
  }
}

pub fn Journal.best_on(self, place: Hillside) -> Int? { @best.get(place.name()) }

pub fn Journal.attempt_on(self, place: Hillside) -> Attempt {
  @attempts.get(place.name()) else Attempt {}
}

// The far hillsides that the chooser lists.
pub fn Journal.far_played(self) -> List<FarNumber> {
  claim every number: FarNumber { result.has(number) == has_move_or_best(self, number) }
  claim every i in 1..result.size { result[i - 1] < result[i] }

  far_numbers().filter(number => @has_played(:far(number)))
}

// Those that "Surprise me" may open.
pub fn Journal.far_surprises(self) -> List<FarNumber> {
  claim every number: FarNumber {
    result.has(number) == (not has_move_or_best(self, number) and @hillside() != :far(number))
  }

  far_numbers().filter(number => not @has_played(:far(number)) and @far != number)
}

fn Journal.has_played(self, place: Hillside) -> Bool {
  not @attempt_on(place).moves.is_empty() or @best_on(place) is not none
}

pub fn Journal.replay_on(self, place: Hillside) -> Replay {
  attempt = @attempt_on(place)
  replay_of(place.deal(seed: attempt.seed), attempt.moves)
}

pub fn Journal.play(edit self, place: Hillside, move: Move) {
  claim if fails { identical(self, old self) }
  claim if succeeds {
    @attempt_on(place).moves == (old self).replay_on(place).moves + [move]
  }

  claim if succeeds { is_whole(place, @attempt_on(place)) }
  claim @attempt_on(place).seed == old @attempt_on(place).seed
  claim differs_only_on(place, self, old self)

  // A best score is never lost or lowered.
  claim every name, total in old @best { @best.get(name) is some(kept) and kept >= total }

  var shown = @replay_on(place)
  shown.game.play(move)
  @attempts.get_or_insert(place.name(), Attempt {}).moves = shown.moves + [move]

  score = score_of(shown.game.highland)
  if score.is_every_herd_settled() {
    @best[place.name()] = max(score.total(), @best.get(place.name()) else 0)
  }
}

pub fn Journal.undo(edit self, place: Hillside) {
  spec before = (old self).replay_on(place).moves
  claim @attempt_on(place).moves == before[..max(0, before.size - 1)]
  claim is_whole(place, @attempt_on(place))
  claim @attempt_on(place).seed == old @attempt_on(place).seed and @best == old @best
  claim differs_only_on(place, self, old self)

  var moves = @replay_on(place).moves
  moves.pop()
  if edit @attempts.get(place.name()) is some(attempt) { attempt.moves = moves }
}

pub fn Journal.start_over(edit self, place: Hillside, seed: u32?) {
  claim @attempt_on(place) == Attempt { seed } and @best == old @best
  claim differs_only_on(place, self, old self)

  @attempts[place.name()] = Attempt { seed }
}

// Makes the game the first `count` moves of the hillside's way. A game that those don't pass
// through would be lost, so it has to be started over first.
pub fn Journal.carry_on(edit self, place: Hillside, count: Int) {
  spec its_way = place.way()
  spec before = (old self).replay_on(place)
  spec made = before.moves.size
  claim if succeeds {
    @attempt_on(place).seed is none
      and @attempt_on(place).moves.size == count
      and every i, move in @attempt_on(place).moves { move == its_way.steps[i].move }
  }

  claim if succeeds {
    played_out(place.deal(), @attempt_on(place).moves) == its_way.game_after(count)
  }

  claim @best == old @best and differs_only_on(place, self, old self)
  claim if fails { identical(self, old self) }
  claim succeeds
    == (not before.is_cut_short
      and (made == 0 or (made <= count and before.game == its_way.game_after(made))))

  // Undo can bring back whatever the player had made.
  claim if succeeds and made > 0 {
    made <= count and played_out(place.deal(), @attempt_on(place).moves[..made]) == before.game
  }

  way = place.way()
  moves = way.first_moves(count)
  proof first_moves_lead_there(way, count)

  // Games are compared, and not moves, since a piece may cover the same edges in several poses.
  own = @replay_on(place)
  done = own.moves.size
  is_on_the_way = done == 0 or (done <= count and own.game == way.game_after(done))
  if own.is_cut_short or not is_on_the_way { fail WouldLoseGame {} }
  proof first_moves_lead_there(way, done)

  @attempts[place.name()] = Attempt { moves }
}

spec fn has_move_or_best(journal: Journal, number: FarNumber) -> Bool {
  name = Hillside.far(number).name()
  journal.best.has(name) or (journal.attempts.get(name) is some(attempt) and attempt.moves.size > 0)
}

// The rules allow every one of its moves.
spec fn is_whole(place: Hillside, attempt: Attempt) -> Bool {
  played_out(place.deal(seed: attempt.seed), attempt.moves) is not none
}

// Both are open at the same hillside, and have the same game and best score everywhere but `place`.
spec fn differs_only_on(place: Hillside, a: Journal, b: Journal) -> Bool {
  a.hillside() == b.hillside() and every other: Hillside {
    if other != place {
      a.attempts.get(other.name()) == b.attempts.get(other.name())
        and a.best.get(other.name()) == b.best.get(other.name())
    }
  }
}
