import ./creatures { Barrier }
import ./grid { Heading, edge_beside, square_at }
import ./land { Section }

pub fn section(column: Int, row: Int, side: Heading, barrier: Barrier) -> Section {
  Section { edge: edge_beside(square_at(column, row), side), barrier }
}

// A barrier all round the block of squares that has these two at its corners.
pub fn ring(
  top_left: (Int, Int),
  bottom_right: (Int, Int),
  barrier: Barrier = :wall,
) -> List<Section> {
  ((left, top), (right, bottom)) = (top_left, bottom_right)
  var sections = List<Section>()
  for column in left..=right {
    sections.extend([
      section(column, top, :north, barrier),
      section(column, bottom, :south, barrier),
    ])
  }

  for row in top..=bottom {
    sections.extend([section(left, row, :west, barrier), section(right, row, :east, barrier)])
  }

  sections
}
