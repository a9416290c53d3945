// A way to win a hillside, move by move.
import ./game { Game, Move }
import ./land { Section }
import ./layout { Layout }
import ./pieces { Piece }
import ./replay { played_out }

// `laid` is the edges that the piece covers, or none if it's discarded.
pub data Step { move: Move, piece: Piece, laid: List<Section>?, after: Game }

pub data Way { dealt: Game, steps: List<Step> }

pub fn Way.game_after(self, moves: Int) -> Game {
  if moves == 0 { @dealt } else { @steps[moves - 1].after }
}

pub fn Way.first_moves(self, count: Int) -> List<Move> { @steps[..count].map(step => step.move) }

// Plans are part of the program, so one that the rules refuse is a bug.
pub fn way_of(layout: Layout) -> Way {
  claim result.dealt == layout.deal() and result.steps.size == layout.plan.size
  claim every i, step in result.steps { is_true_to(result.game_after(i), step) }
  claim result.game_after(result.steps.size).pieces_left() == 0

  dealt = layout.deal()
  var game = dealt, steps = List<Step>()
  for done, planned in layout.plan {
    invariant steps.size == done and game == after_steps(dealt, steps, done)
    invariant game.pieces_left() == layout.plan.size - done
    invariant every i, step in steps { is_true_to(after_steps(dealt, steps, i), step) }

    piece = planned.piece
    slot = game.hand.find(piece) else panic("the plan's piece is in the hand")
    move: Move = if planned.placement is some(placement) {
      :lay(slot, placement)
    } else {
      :discard(slot)
    }

    game.play(move) catch _ { panic("the rules allow the plan's move") }
    laid = if move is :lay(_, placement) { piece.sections(placement) } else { none }
    steps.push(Step { move, piece, laid, after: game })
  }

  Way { dealt, steps }
}

// Making a way's first moves, one after another, gives the game that it shows after them.
pub proof fn first_moves_lead_there(way: Way, count: Int) {
  require 0 <= count <= way.steps.size
  require every i, step in way.steps { is_true_to(way.game_after(i), step) }
  claim played_out(way.dealt, way.first_moves(count)) == way.game_after(count)

  if count > 0 { first_moves_lead_there(way, count - 1) }
}

// The rules allow the step's move and give its game, and what it shows is what the move does.
spec fn is_true_to(before: Game, step: Step) -> Bool {
  land = before.highland.land
  played_out(before, [step.move]) == step.after and match step.move {
    :lay(slot, _) => before.hand.get(slot) == step.piece
      and step.laid is some(sections)
      and step.after.highland.land == land.with_sections(sections)
    :discard(slot) =>
      before.hand.get(slot) == step.piece and step.laid is none and step.after.highland.land == land
    :finish => false
  }
}

spec fn after_steps(dealt: Game, steps: [Step], count: Int) -> Game {
  if count == 0 { dealt } else { steps[count - 1].after }
}
