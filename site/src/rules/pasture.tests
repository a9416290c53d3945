import ./creatures { Barrier }
import ./grid { square_at }
import ./helpers { ring, section }
import ./land { Section }
import ./sketch { read_sketch }

fn pasture(column: Int, row: Int, sections: [Section]) -> Pasture {
  highland = read_sketch("""
    ;2~ ^ . . . . . . . .
    ^ ^ . . . . . . . . .
    . . . ;3, , ;3. . . .
    . . . ~ . . . . . . .
    . . . . . . . . . . .
    . . . . . . . . . ~ .
    . . . . . . . . . . .
    """)
  pasture_at(highland.with_sections(sections), square_at(column, row))
}

test "a herd on the open hillside doesn't settle, however much grass there is" {
  expect pasture(3, 2, []) is Pasture { is_enclosed: false, tufts: 6, mouths: 6, .. }
  expect not pasture(3, 2, []).is_settled()
}

test "a herd settles with a tuft each, and not with one fewer" {
  expect pasture(3, 2, ring((3, 2), (4, 3))).is_settled()
  expect not pasture(3, 2, ring((3, 2), (3, 3))).is_settled()
}

test "alpacas walk out through a gate, but not over a stile" {
  pen = ring((3, 2), (4, 3))
  expect not pasture(3, 2, pen + [section(3, 2, :west, :gate)]).is_settled()
  expect pasture(3, 2, pen + [section(3, 2, :west, :stile)]).is_settled()
}

test "a gate makes one pasture of two pens" {
  pens = ring((3, 2), (3, 3)) + ring((4, 2), (4, 2))
  expect pasture(3, 2, pens + [section(3, 2, :east, :gate)]).is_settled()
}

test "herds in one enclosure need enough grass for both" {
  pen = ring((3, 2), (6, 3))
  expect pasture(3, 2, pen).is_settled() and pasture(6, 2, pen).is_settled()

  short = pasture(3, 2, pen + ring((5, 2), (5, 2)))
  expect short is Pasture { tufts: 5, mouths: 6, .. } and not short.is_settled()
}

test "crags serve as walls, but the rim of the map doesn't" {
  rim = [section(0, 0, :west, :wall), section(0, 0, :north, :wall), section(1, 0, :north, :ditch)]
  expect not pasture(0, 0, rim[..2]).is_settled()
  expect pasture(0, 0, rim).is_settled()
}

test "on each side of the map, a gate in the rim lets a herd out, and no other barrier does" {
  (column, row, side) =
    each((5, 0, Heading.north), (10, 3, Heading.east), (5, 6, Heading.south), (0, 3, Heading.west))
  door = section(column, row, side, each(Barrier.all))
  rest_of_rim = ring((0, 0), (10, 6)).filter(wall => wall.edge != door.edge)

  expect not pasture(3, 2, rest_of_rim).is_settled()
  expect pasture(3, 2, rest_of_rim + [door]).is_settled() == (door.barrier != :gate)
}
