import ./grid { ends_of }
import ./helpers { section }
import ./near { Near }

fn laid(recipe: Str, x: Int, y: Int, pose: Pose = Pose {}) -> List<Section>? {
  Piece(recipe).sections(Placement { top_left: Corner { x, y }, pose })
}

test "a piece covers the edges that its recipe walks along" {
  expect laid("ww>s", 2, 3)
    == [section(2, 3, :north, :wall), section(3, 3, :north, :wall), section(3, 3, :east, :stile)]
  expect laid("d<g", 2, 3) == [section(2, 3, :south, :ditch), section(2, 3, :east, :gate)]
}

test "a turn is clockwise, and a flip is from left to right" {
  expect laid("w>s", 2, 3, pose: Pose {}.turned())
    == [section(2, 3, :east, :wall), section(2, 3, :south, :stile)]
  expect laid("w>s", 2, 3, pose: Pose {}.flipped())
    == [section(2, 3, :north, :wall), section(2, 3, :west, :stile)]
}

test "a piece that has been turned still flips from left to right" {
  expect laid("w>s", 2, 3, pose: Pose {}.turned().flipped())
    == [section(2, 3, :west, :wall), section(2, 3, :south, :stile)]
}

test "a piece may lie along the rim, but not hang over it" {
  expect laid("ww", 9, 7) == [section(9, 6, :south, :wall), section(10, 6, :south, :wall)]
  expect laid("ww", 10, 7) is none
  expect laid("w>w", 9, 7) is none
  expect laid("ww", -1, 0) is none
}

test "a piece can be brought back onto the map from anywhere" (wanted: Placement) {
  piece = Piece("ww>wc<w")
  expect piece.sections(piece.kept_on_map(wanted))?.size == 5
}

// Where a corner of a box goes in each of the eight poses, written out one by one.
fn moved_by_hand(corner: Corner, width: Int, height: Int, pose: Pose) -> (Int, Int) {
  (x, y) = (corner.x, corner.y)
  plain = [(x, y), (height - y, x), (width - x, height - y), (y, width - x)]
  flipped = [(width - x, y), (height - y, width - x), (x, height - y), (y, x)]
  if pose.is_flipped { flipped[pose.turns] } else { plain[pose.turns] }
}

// Each span has its left or upper end first. Returns none if any is off the map.
fn laid_by_hand(piece: Piece, placement: Placement) -> List<Span>? {
  var width = 0, height = 0
  for span in piece.spans {
    width = max(width, max(span.from.x, span.to.x))
    height = max(height, max(span.from.y, span.to.y))
  }

  var spans = List<Span>()
  for span in piece.spans {
    ends = [span.from, span.to]
      .map(end => moved_by_hand(end, width, height, placement.pose))
      .sorted()
      .map(((x, y)) => Corner { x: x + placement.top_left.x, y: y + placement.top_left.y })
    if not ends.all(end => 0 <= end.x <= 11 and 0 <= end.y <= 7) { return none }
    spans.push(Span { from: ends[0], to: ends[1], barrier: span.barrier })
  }

  spans
}

fn span_of(built: Section) -> Span {
  (from, to) = ends_of(built.edge)
  Span { from, to, barrier: built.barrier }
}

test "every dealt piece covers the edges that a plain model does, in every pose and place" {
  game = each(Near.all).layout().deal()
  pose = Pose { turns: Turns(each(0..4)), is_flipped: each(false, true) }
  for piece in game.hand + game.pile {
    for x in -1..=12 {
      for y in -1..=8 {
        placement = Placement { top_left: Corner { x, y }, pose }
        expect piece.sections(placement).map(found => found.map(span_of))
          == laid_by_hand(piece, placement)
      }
    }
  }
}

test "Turn and Flip act on a piece as it lies, whatever its pose" {
  pose = Pose { turns: Turns(each(0..4)), is_flipped: each(false, true) }
  piece = Piece("ww>s")
  expect piece.posed(pose.turned()) == piece.posed(pose).posed(Pose { turns: 1 })
  expect piece.posed(pose.flipped()) == piece.posed(pose).posed(Pose { is_flipped: true })
}
