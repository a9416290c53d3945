// Where the grid's corners, squares and edges are in the picture.
import ../rules/grid { Corner, Edge, Square, column_of, columns, ends_of, row_of, rows }

pub const square_size = 72
pub const margin = 24
pub const sky_height = 104
pub const picture_width = columns * square_size + 2 * margin
pub const picture_height = sky_height + rows * square_size + margin

pub data Point { x: Int, y: Int }

pub fn Point.text(self) -> Text { "{@x} {@y}" }
pub fn Point.plus(self, dx: Int, dy: Int) -> Point { Point { x: @x + dx, y: @y + dy } }

// A number from -most to most that looks random, but is the same each time it's drawn.
pub fn wobble(seed: Int, most: Int) -> Int {
  ((seed + 11) * (seed + 7) * 7919 / 13).floor_mod(2 * most + 1) - most
}

// Corners are nudged off the grid, so that the walls look as if they were built by hand.
pub fn corner_point(corner: Corner) -> Point {
  seed = corner.x * 31 + corner.y * 57
  Point {
    x: margin + corner.x * square_size + wobble(seed, 3),
    y: sky_height + corner.y * square_size + wobble(seed + 5, 3),
  }
}

pub fn middle_of(square: Square) -> Point {
  Point {
    x: margin + column_of(square) * square_size + square_size / 2,
    y: sky_height + row_of(square) * square_size + square_size / 2,
  }
}

pub fn line_through(points: [Point]) -> Text { "M" + points.map(point => point.text()).join("L") }

// A path that covers just these squares.
pub fn area_of(squares: [Square]) -> Text {
  var path = ""
  for square in squares {
    first = Corner { x: column_of(square), y: row_of(square) }
    corners = [first, first.moved(:east), first.moved(:east).moved(:south), first.moved(:south)]
    path.add(line_through(corners.map(corner_point)) + "Z")
  }

  path
}

pub fn edge_points(edge: Edge) -> (Point, Point) {
  (from, to) = ends_of(edge)
  (corner_point(from), corner_point(to))
}

// A transform for a drawing that's centered on the origin and lies along the x axis, which puts it
// between these points.
pub fn laid_between(from: Point, to: Point) -> Text {
  degrees = F64(to.y - from.y).atan2(F64(to.x - from.x)).to_degrees()
  "translate({(from.x + to.x) / 2} {(from.y + to.y) / 2}) rotate({degrees.to_fixed(0)})"
}
