// A hillside as it's dealt, together with a plan that wins it.
import random
import ./game { Game }
import ./highland { Highland }
import ./pieces { Piece, Placement }

// A piece and where the plan lays it, or none if the plan discards it.
pub data PlannedPiece { piece: Piece, placement: Placement? }

// The plan uses the pieces in the order that they're dealt.
pub data Layout { highland: Highland, plan: List<PlannedPiece> }

// The pieces come in the plan's order, unless there's a seed to shuffle them by.
pub fn Layout.deal(self, seed: u32? = none) -> Game {
  var pieces = @plan.map(planned => planned.piece)
  if seed is some(number) {
    var generator = random.new(number)
    generator.shuffle(edit pieces)
  }

  Game(@highland, pieces)
}
