// The map is a grid. Creatures stand on its squares, and pieces are laid along the edges between
// them and round the rim.

pub const columns = 11
pub const rows = 7
pub const square_count = columns * rows

// The level edges are numbered first, row by row, and then the upright ones.
const level_edge_count = columns * (rows + 1)
pub const edge_count = level_edge_count + (columns + 1) * rows

pub type Square = Int where 0 <= it < square_count
pub type Edge = Int where 0 <= it < edge_count

// A point where edges meet. The map's top left corner is (0, 0).
pub data Corner { x: Int, y: Int }

pub table Heading | dx: Int | dy: Int {
  north           | 0       | -1
  east            | 1       | 0
  south           | 0       | 1
  west            | -1      | 0
}

pub fn Heading.turned(self, quarters_clockwise: Int) -> Heading {
  Heading.all[(Int(self) + quarters_clockwise).floor_mod(4)]
}

pub fn Corner.moved(self, heading: Heading) -> Corner {
  Corner { x: @x + heading.dx, y: @y + heading.dy }
}

pub fn square_at(column: Int, row: Int) -> Square {
  require 0 <= column < columns and 0 <= row < rows

  row * columns + column
}

// Row by row. The far hillsides draw from this list, so its order has to stay.
pub fn all_squares() -> List<Square> { List.filled_by(square_count, i => Square(i)) }

pub fn column_of(square: Square) -> Int { square % columns }
pub fn row_of(square: Square) -> Int { square / columns }

// The steps between two squares, if nothing is in the way.
pub fn squares_apart(a: Square, b: Square) -> Int {
  (column_of(a) - column_of(b)).abs() + (row_of(a) - row_of(b)).abs()
}

// Returns none at the rim of the map.
pub fn neighbor(square: Square, heading: Heading) -> Square? {
  spec column = column_of(square) + heading.dx
  spec row = row_of(square) + heading.dy
  claim (result is not none) == (0 <= column < columns and 0 <= row < rows)
  claim if result is some(next) { column_of(next) == column and row_of(next) == row }

  match heading {
    :north if row_of(square) > 0 => square - columns
    :east if column_of(square) < columns - 1 => square + 1
    :south if row_of(square) < rows - 1 => square + columns
    :west if column_of(square) > 0 => square - 1
    else => none
  }
}

// Clockwise from the north. The far hillsides depend on this order too.
pub fn neighbors_of(square: Square) -> List<Square> {
  Heading.all.filter_map(heading => neighbor(square, heading))
}

// The squares beside a patch. Each is listed once for every side that it shares with the patch, so
// a patch that grows by drawing from them tends to fill its notches.
pub fn fringe_of(patch: [Square]) -> List<Square> {
  patch.flat_map(neighbors_of).filter(square => not patch.has(square))
}

pub fn edge_beside(square: Square, heading: Heading) -> Edge {
  match heading {
    :north => square
    :south => square + columns
    :west => level_edge_count + square + row_of(square)
    :east => level_edge_count + square + row_of(square) + 1
  }
}

// A barrier stands between two neighbors, and is in nobody else's way.
pub proof fn only_neighbors_share_an_edge(a: Square, from_a: Heading, b: Square, from_b: Heading) {
  claim (edge_beside(a, from_a) == edge_beside(b, from_b))
    == ((a == b and from_a == from_b) or (neighbor(a, from_a) == b and neighbor(b, from_b) == a))
}

// Returns none unless the corners are next to each other, and both on the map.
pub fn edge_between(a: Corner, b: Corner) -> Edge? {
  if not is_on_map(a) or not is_on_map(b) { return none }
  if (a.x - b.x).abs() + (a.y - b.y).abs() != 1 { return none }

  (x, y) = (min(a.x, b.x), min(a.y, b.y))
  if a.y == b.y { y * columns + x } else { level_edge_count + y * (columns + 1) + x }
}

fn is_on_map(corner: Corner) -> Bool { 0 <= corner.x <= columns and 0 <= corner.y <= rows }

// The left or upper end comes first.
pub fn ends_of(edge: Edge) -> (Corner, Corner) {
  if edge < level_edge_count {
    left = Corner { x: edge % columns, y: edge / columns }
    return (left, left.moved(:east))
  }

  upright = edge - level_edge_count
  top = Corner { x: upright % (columns + 1), y: upright / (columns + 1) }
  (top, top.moved(:south))
}
