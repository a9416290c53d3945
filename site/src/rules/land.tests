import ./grid { square_at }

fn who_crosses(barrier: Barrier) -> List<Species> {
  from = square_at(3, 3)
  land = Land { ground: [:tussock; square_count] }.with_sections([
    Section { edge: edge_beside(from, :east), barrier },
  ])
  Species.all.filter(species => land.step(species, from, :east) is not none)
}

expect who_crosses(:wall) == []
expect who_crosses(:ditch) == [:vicuna, :fox]
expect who_crosses(:low_gap) == [:viscacha, :fox]
expect who_crosses(:creep_hole) == [:viscacha]
expect who_crosses(:stile) == [:herder]
expect who_crosses(:gate) == [:alpaca, :herder]

test "a door can be cut into a wall" {
  walled = Land { ground: [:tussock; square_count] }.with_sections([
    Section { edge: 5, barrier: :wall },
    Section { edge: 6, barrier: :wall },
  ])
  cut = walled.with_sections([Section { edge: 6, barrier: :stile }])
  expect cut.sections()
    == [Section { edge: 5, barrier: :wall }, Section { edge: 6, barrier: :stile }]
}
