// A way to win a hillside, move by move.
import ./game { Game, Move }
import ./land { Section }
import ./layout { Layout }
import ./pieces { Piece }

// `laid` is the edges that the piece covers, or none if it's discarded.
pub data Step { move: Move, piece: Piece, laid: List<Section>?, after: Game }

pub data Way { dealt: Game, steps: List<Step> }

pub fn Way.game_after(self, moves: Int) -> Game {
  if moves == 0 { @dealt } else { @steps[moves - 1].after }
}

// Plans are part of the program, so one that the rules refuse is a bug.
pub fn way_of(layout: Layout) -> Way {
  dealt = layout.deal()
  var game = dealt, steps = List<Step>()
  for planned in layout.plan {
    piece = planned.piece
    slot = game.hand.find(piece) else panic("the plan's piece is in the hand")
    move: Move = if planned.placement is some(placement) {
      :lay(slot, placement)
    } else {
      :discard(slot)
    }

    game.play(move) catch _ { panic("the rules allow the plan's move") }
    laid = if move is :lay(_, placement) { piece.sections(placement) } else { none }
    steps.push(Step { move, piece, laid, after: game })
  }

  Way { dealt, steps }
}
