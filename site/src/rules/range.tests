import ./creatures { Barrier }
import ./grid { edge_beside, rows, square_at }
import ./land { Section }

// A wall runs down the whole map after the third column, with one other barrier in its bottom row.
fn divided(door: Barrier) -> Land {
  sections = List.filled_by(rows, row => Section {
    edge: edge_beside(square_at(2, row), :east),
    barrier: if row == 6 { door } else { :wall },
  })

  Land { ground: [:tussock; square_count] }.with_sections(sections)
}

fn room_sizes(land: Land, species: Species) -> List<Int> {
  rooms_of(land, species).map(room => room.size())
}

test "one landscape is a different set of rooms for each species" {
  expect room_sizes(divided(:ditch), :vicuna) == [77]
  expect room_sizes(divided(:ditch), :alpaca) == [21, 56]
  expect room_sizes(divided(:gate), :vicuna) == [21, 56]
  expect room_sizes(divided(:gate), :alpaca) == [77]
}

test "crags are in no room, and nobody slips between two that touch at a corner" {
  var land = Land { ground: [:tussock; square_count] }
  land.ground[square_at(1, 0)] = :crag
  land.ground[square_at(0, 1)] = :crag
  expect room_sizes(land, :viscacha) == [1, 74]
}

test "a route goes round by the door" {
  (from, to) = (square_at(2, 5), square_at(3, 5))
  expect route(divided(:stile), :herder, from, to) == [from, square_at(2, 6), square_at(3, 6), to]
  expect route(divided(:stile), :fox, from, to) is none
  expect route(divided(:stile), :fox, from, from) == [from]
}

test "a route is a shortest walk" (
  sections: List<Section>,
  species: Species,
  from: Square,
  to: Square,
) {
  land = divided(:ditch).with_sections(sections)
  found = route(land, species, from, to)
  expect found.map(squares => squares.size - 1) == range_of(land, species, from).steps[to]

  squares = found else return
  expect squares.first() == from and squares.last() == to
  for i in 1..squares.size {
    expect Heading.all.any(heading => land.step(species, squares[i - 1], heading) == squares[i])
  }
}
