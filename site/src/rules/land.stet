// The ground, what has been built on it, and what it means for a creature to get somewhere.
import ./creatures { Barrier, Species, can_pass }
import ./grid {
  Edge, Heading, Square, all_squares, edge_beside, edge_count, neighbor, square_count,
}

// One tuft of grass feeds one alpaca.
pub table Ground | symbol: Char | tufts: u8 {
  scree          | '.'          | 0
  tussock        | ','          | 1
  meadow         | ';'          | 2
  water          | '~'          | 0
  crag           | '^'          | 0
}

// One edge's length of wall, ditch or door.
pub data Section { key edge: Edge, barrier: Barrier }

pub data Land {
  ground: [Ground; square_count],
  barriers: [Barrier?; edge_count] = [none; edge_count],
}

pub fn Land.is_open(self, species: Species, square: Square, heading: Heading) -> Bool {
  barrier = @barriers[edge_beside(square, heading)] else return true
  can_pass(species, barrier)
}

// Where one step takes a creature, or none if something is in its way.
pub fn Land.step(self, species: Species, from: Square, heading: Heading) -> Square? {
  // It never gets through a barrier that isn't one of its doors.
  claim if @barriers[edge_beside(from, heading)] is some(barrier)
      and not can_pass(species, barrier) {
    result is none
  }

  // Nothing else stops it but a crag or the rim.
  claim if neighbor(from, heading) is some(next)
      and @ground[from] != :crag
      and @ground[next] != :crag {
    result == next
      or (result is none
        and @barriers[edge_beside(from, heading)] is some(barrier)
        and not can_pass(species, barrier))
  } else {
    result is none
  }

  to = try neighbor(from, heading)
  if @ground[from] == :crag or @ground[to] == :crag { return none }
  if @is_open(species, from, heading) { to } else { none }
}

pub fn Land.squares_of(self, ground: Ground) -> List<Square> {
  all_squares().filter(square => @ground[square] == ground)
}

pub fn Land.sections(self) -> List<Section> {
  var built = List<Section>()
  for edge in 0..edge_count {
    if @barriers[edge] is some(barrier) { built.push(Section { edge, barrier }) }
  }

  built
}

// A new section replaces whatever was on its edge.
pub fn Land.with_sections(self, sections: [Section]) -> Land {
  claim result.ground == @ground
  claim every edge in 0..edge_count {
    if sections.any(section => section.edge == edge) {
      any section in sections {
        section.edge == edge and result.barriers[edge] == section.barrier
      }
    } else {
      result.barriers[edge] == @barriers[edge]
    }
  }

  var barriers = @barriers
  for section in sections { barriers[section.edge] = section.barrier }
  Land { ground: @ground, barriers }
}
