// The game in progress.
import ./rules/game { Move }
import ./rules/hillsides { Hillside }
import ./rules/score { score_of }

pub var hillside = Hillside.first_fold
pub var game = Hillside.first_fold.deal()
pub live score = score_of(@game.highland)
pub live stars = @score.stars(@hillside.targets())

pub fn make_move(move: Move) { @game.play(move) }
