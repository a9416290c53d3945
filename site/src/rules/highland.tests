import ./creatures { Barrier, can_pass }
import ./grid { square_at }
import ./helpers { ring, section }
import ./sketch { read_sketch }

// One of each species lives along the second row, in the order of Species.all.
fn neighbors() -> Highland {
  read_sketch("""
    . . . . . . . . . . .
    . .3. .V. .S. .F. .H.
    . . . . . . . . . . .
    . ~ . . . . . . . . .
    . . . . . . . . . . .
    . . . . . . . . . ~ .
    . . . . . . . . . . .
    """)
}

test "a pen with no water needs a door that its occupant can use" {
  (species, door) = (each(Species.all), each(Barrier.all))
  column = 1 + 2 * Int(species)
  pen = ring((column, 1), (column, 1)) + [section(column, 1, :south, door)]

  if can_pass(species, door) {
    expect neighbors().with_sections(pen).land.sections().size == 4
  } else {
    occupants = neighbors().residents_of(species)
    expect who_goes_thirsty(pen) == occupants
  }
}

test "walling off the water is refused as well, once the last pool goes" {
  expect who_goes_thirsty(ring((1, 3), (1, 3))) == []
  both = ring((1, 3), (1, 3)) + ring((9, 5), (9, 5), barrier: :ditch)
  expect who_goes_thirsty(both).map(resident => resident.species) == [:alpaca, :viscacha, :herder]
}

test "the route to water leads to the nearest pool" {
  highland = neighbors()
  expect highland.route_to_water(highland.residents[0])
    == [square_at(1, 1), square_at(1, 2), square_at(1, 3)]
  expect highland.route_to_water(highland.residents[4]).last() == square_at(9, 5)
}

test "the herder with the shorter walk goes, even if the other lives nearer" {
  highland = read_sketch("""
    .H. . . . . .H. . . .
    . . . . . . . . . . .
    . . . . . . . . . . .
    . . . . . . . . . . .
    . . . . . . . . . . .
    . . . . . . . . . . .
    . . . . . . . . . . ~
    """)
  fold = square_at(4, 0)
  expect highland.walk_to(fold) == [6, 5, 4].map(column => square_at(column, 0))

  walled = highland.with_sections([section(4, 0, :east, :wall), section(4, 1, :east, :wall)])
  expect walled.walk_to(fold) == [0, 1, 2, 3, 4].map(column => square_at(column, 0))
}

fn who_goes_thirsty(sections: [Section]) -> List<Resident> {
  _ = neighbors().with_sections(sections) catch thirsty { return thirsty.residents }
  []
}
