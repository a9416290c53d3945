test "an edge lies between its own ends" (edge: Edge) {
  (a, b) = ends_of(edge)
  expect edge_between(a, b) == edge and edge_between(b, a) == edge
}

test "a square's four edges join its four corners" (square: Square) {
  top_left = Corner { x: column_of(square), y: row_of(square) }
  (top_right, bottom_left) = (top_left.moved(:east), top_left.moved(:south))
  bottom_right = top_right.moved(:south)

  expect ends_of(edge_beside(square, :north)) == (top_left, top_right)
  expect ends_of(edge_beside(square, :east)) == (top_right, bottom_right)
  expect ends_of(edge_beside(square, :south)) == (bottom_left, bottom_right)
  expect ends_of(edge_beside(square, :west)) == (top_left, bottom_left)
}

test "a neighbor is one square away, and the map doesn't wrap round" (
  square: Square,
  heading: Heading,
) {
  (column, row) = (column_of(square) + heading.dx, row_of(square) + heading.dy)
  if 0 <= column < columns and 0 <= row < rows {
    expect neighbor(square, heading) == square_at(column, row)
  } else {
    expect neighbor(square, heading) is none
  }
}

expect edge_between(Corner { x: 11, y: 0 }, Corner { x: 12, y: 0 }) is none
expect edge_between(Corner { x: 1, y: 1 }, Corner { x: 2, y: 2 }) is none
