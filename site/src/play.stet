// The game in progress, which is saved in the browser after every move.
import storage
import ./rules/far { FarNumber }
import ./rules/game { Move }
import ./rules/hillsides { Hillside }
import ./rules/journal { Journal }
import ./rules/score { score_of }

live journal = storage.slot("walls-with-small-doors", Journal {})

pub live is_save_unreadable = @journal.is_unreadable
pub live hillside = @journal.value.hillside()
live replay = @journal.value.replay_on(@hillside)
pub live game = @replay.game
pub live is_cut_short = @replay.is_cut_short
pub live score = score_of(@game.highland)
pub live stars = @score.stars(@hillside.targets())
pub live has_moved = not @replay.moves.is_empty()
pub live is_shuffled = @journal.value.attempt_on(@hillside).seed is not none

pub fn go_to(place: Hillside) { @journal.change(it => it.go_to(place)) }
pub fn best_on(place: Hillside) -> Int? { @journal.value.best_on(place) }
pub fn far_played() -> List<FarNumber> { @journal.value.far_played() }
pub fn far_surprises() -> List<FarNumber> { @journal.value.far_surprises() }

pub fn make_move(move: Move) {
  shown = @hillside
  @journal.change(it => it.play(shown, move))
}

pub fn undo() {
  // Its key works while its button is disabled, and mustn't save over anything then.
  if not @has_moved { return }

  shown = @hillside
  @journal.change(it => it.undo(shown))
}

pub fn start_over(place: Hillside) {
  @journal.change(it => it.start_over(place, it.attempt_on(place).seed))
}

pub fn shuffle(place: Hillside) {
  seed = u32(Random.below(u32.max_value()))
  @journal.change(it => it.start_over(place, seed))
}

pub fn unshuffle(place: Hillside) { @journal.change(it => it.start_over(place, none)) }

// Returns false, and changes nothing, if the player's game would be lost. That's judged by the
// newest save, which may have moves from another tab that this one hasn't shown.
pub fn try_carrying_on(place: Hillside, count: Int) -> Bool {
  @journal.change(it => it.carry_on(place, count)) catch _ { return false }
  true
}

pub fn start_over_and_carry_on(place: Hillside, count: Int) {
  @journal.change(it => {
    it.start_over(place, none)
    it.carry_on(place, count) catch _ { panic("a fresh game has nothing to lose") }
  })
}
