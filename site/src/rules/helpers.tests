import ./creatures { Barrier }
import ./game { Game }
import ./grid { Corner, Heading, edge_beside, square_at }
import ./journal { Journal }
import ./land { Section }
import ./near { Near }
import ./pieces { Placement, Pose, Turns }

pub fn section(column: Int, row: Int, side: Heading, barrier: Barrier) -> Section {
  Section { edge: edge_beside(square_at(column, row), side), barrier }
}

// A barrier all round the block of squares that has these two at its corners.
pub fn ring(
  top_left: (Int, Int),
  bottom_right: (Int, Int),
  barrier: Barrier = :wall,
) -> List<Section> {
  ((left, top), (right, bottom)) = (top_left, bottom_right)
  var sections = List<Section>()
  for column in left..=right {
    sections.extend([
      section(column, top, :north, barrier),
      section(column, bottom, :south, barrier),
    ])
  }

  for row in top..=bottom {
    sections.extend([section(left, row, :west, barrier), section(right, row, :east, barrier)])
  }

  sections
}

// The game on the hillside that the journal is open at.
pub fn game_in(journal: Journal) -> Game { journal.replay_on(journal.hillside()).game }

// On First Fold, these settle the herd with no tuft to spare, for 114 points. Two pieces are left.
pub const snug_pen = "4,2,0 4,4,2,f 4,2,1,f 5,3,2,f"

// Uses the pieces in the order they're dealt. Each word of the plan is "x,y,turns", with ",f" for a
// flip, or else "-" to discard the piece.
pub fn played(near: Near, plan: Str) -> Journal {
  var journal = Journal { near }
  pieces = game_in(journal).hand + game_in(journal).pile
  for i, word in plan.words().list() {
    slot = game_in(journal).hand.find(pieces[i]) else panic("the piece is in the hand")
    journal.play(
      :near(near),
      if word == "-" { :discard(slot) } else { :lay(slot, read_placement(word)) },
    )
  }

  journal
}

fn read_placement(word: Str) -> Placement {
  numbers = word.split(',').list().filter_map(part => part.to_int())
  pose = Pose { turns: Turns(numbers[2]), is_flipped: word.ends_with("f") }
  Placement { top_left: Corner { x: numbers[0], y: numbers[1] }, pose }
}
