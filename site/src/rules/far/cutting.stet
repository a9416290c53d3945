// Cutting a far hillside's fences into the pieces of its deal.
import random { Rng }
import ../grid { Corner, Heading, edge_between, ends_of }
import ../land { Section }
import ../layout { PlannedPiece }
import ../pieces { Piece, Placement, Pose, Turns }
import ./chance { one_in }

// Between them, the pieces cover each of these sections once.
pub fn cut_into_pieces(edit dice: Rng, take sections: List<Section>) -> List<PlannedPiece> {
  dice.shuffle(edit sections)
  var pieces = List<PlannedPiece>()
  while not sections.is_empty() {
    // Starting from a loose end leaves the fewest stubs.
    ends = sections.flat_map(section => [ends_of(section.edge).0, ends_of(section.edge).1])
    start = ends.first_where(end => ends.count(other => other == end) == 1) else ends[0]
    pieces.push(cut_from(start, if one_in(edit dice, 3) { 2 } else { 3 }, edit sections))
  }

  pieces
}

// Walks along the fence from this corner, and takes up to `length` of its sections.
fn cut_from(start: Corner, length: Int, edit sections: List<Section>) -> PlannedPiece {
  first = heading_on(start, sections) else panic("a section ends at the start")
  var at = start, top_left = start, facing = first, recipe = ""
  for _ in 0..length {
    heading = heading_on(at, sections) else break
    if heading == facing.turned(1) { recipe.add(">") }
    if heading == facing.turned(-1) { recipe.add("<") }
    place = place_of(at, heading, sections) else panic("the fence goes this way")
    recipe.push_char(sections.remove(place).barrier.symbol)

    (at, facing) = (at.moved(heading), heading)
    top_left = Corner { x: min(top_left.x, at.x), y: min(top_left.y, at.y) }
  }

  // A recipe sets out to the east.
  turns = Turns((Int(first) - Int(Heading.east)).floor_mod(4))
  PlannedPiece { piece: Piece(recipe), placement: Placement { top_left, pose: Pose { turns } } }
}

fn heading_on(from: Corner, sections: [Section]) -> Heading? {
  Heading.all.first_where(heading => place_of(from, heading, sections) is not none)
}

fn place_of(from: Corner, heading: Heading, sections: [Section]) -> Int? {
  edge = try edge_between(from, from.moved(heading))
  sections.find_where(section => section.edge == edge)
}
