import ./helpers { section }

fn laid(recipe: Str, x: Int, y: Int, pose: Pose = Pose {}) -> List<Section>? {
  Piece(recipe).sections(Placement { top_left: Corner { x, y }, pose })
}

test "a piece covers the edges that its recipe walks along" {
  expect laid("ww>s", 2, 3)
    == [section(2, 3, :north, :wall), section(3, 3, :north, :wall), section(3, 3, :east, :stile)]
  expect laid("d<g", 2, 3) == [section(2, 3, :south, :ditch), section(2, 3, :east, :gate)]
}

test "a turn is clockwise, and a flip is from left to right" {
  expect laid("w>s", 2, 3, pose: Pose {}.turned())
    == [section(2, 3, :east, :wall), section(2, 3, :south, :stile)]
  expect laid("w>s", 2, 3, pose: Pose {}.flipped())
    == [section(2, 3, :north, :wall), section(2, 3, :west, :stile)]
}

test "a piece that has been turned still flips from left to right" {
  expect laid("w>s", 2, 3, pose: Pose {}.turned().flipped())
    == [section(2, 3, :west, :wall), section(2, 3, :south, :stile)]
}

test "a piece may lie along the rim, but not hang over it" {
  expect laid("ww", 9, 7) == [section(9, 6, :south, :wall), section(10, 6, :south, :wall)]
  expect laid("ww", 10, 7) is none
  expect laid("w>w", 9, 7) is none
  expect laid("ww", -1, 0) is none
}

test "a piece can be brought back onto the map from anywhere" (wanted: Placement) {
  piece = Piece("ww>wc<w")
  expect piece.sections(piece.kept_on_map(wanted))?.size == 5
}
