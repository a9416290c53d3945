// The game in progress.
import ./rules/hillsides { Hillside }
import ./rules/score { score_of }

pub var hillside = Hillside.first_fold

pub live game = @hillside.deal()
pub live score = score_of(@game.highland)
