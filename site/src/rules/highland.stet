// The land together with those who live on it, none of whom can ever be cut off from water.
import ./creatures { Species }
import ./grid { Square }
import ./land { Land, Section }
import ./range {
  Range, can_reach, can_walk, is_room, is_shortest_route, range_of, route, squares_in_reach,
}

// A herd, a wild family or a herder. `count` is how many of them there are.
pub data Resident { species: Species, key home: Square, count: u8 = 1 }

// Other files can't write these fields, so nothing that the page does can break the claim.
pub type Highland { pub readonly land: Land, pub readonly residents: List<Resident> }
  claim everyone_can_drink(@land, @residents)

// These residents would be left with no route to water.
pub data Thirsty { residents: List<Resident> }

pub spec fn can_drink(land: Land, resident: Resident) -> Bool {
  any square: Square {
    land.ground[square] == :water and can_reach(land, resident.species, resident.home, square)
  }
}

pub spec fn everyone_can_drink(land: Land, residents: [Resident]) -> Bool {
  every resident in residents { can_drink(land, resident) }
}

pub spec fn left_thirsty(land: Land, residents: [Resident]) -> [Resident] {
  residents.filter(resident => not can_drink(land, resident))
}

// Whether anyone of this species can get to this square.
pub spec fn is_roamed_by(highland: Highland, species: Species, square: Square) -> Bool {
  any resident in highland.residents {
    resident.species == species and can_reach(highland.land, species, resident.home, square)
  }
}

// Some herder can get to this square in this many steps, and none can in fewer.
pub spec fn is_herders_walk(highland: Highland, square: Square, steps: Int) -> Bool {
  is_herder_within(highland, square, steps) and not is_herder_within(highland, square, steps - 1)
}

spec fn is_herder_within(highland: Highland, square: Square, steps: Int) -> Bool {
  any herder in highland.residents {
    herder.species == :herder and can_walk(highland.land, :herder, herder.home, square, steps)
  }
}

pub fn Highland.new(take land: Land, take residents: List<Resident>) -> Highland {
  claim succeeds == everyone_can_drink(land, residents)
  claim if succeeds { result.land == land and result.residents == residents }
  claim if fails Thirsty { residents: named } { named == left_thirsty(land, residents) }

  thirsty = residents.filter(resident => not resident.has_water(land))
  if not thirsty.is_empty() { fail Thirsty { residents: thirsty } }
  Highland { land, residents }
}

pub fn Highland.with_sections(self, sections: [Section]) -> Highland {
  claim terminates
  claim never panics
  claim succeeds == everyone_can_drink(@land.with_sections(sections), @residents)
  claim if succeeds {
    result.land == @land.with_sections(sections) and result.residents == @residents
  }

  Highland(@land.with_sections(sections), @residents)
}

pub fn Highland.residents_of(self, species: Species) -> List<Resident> {
  @residents.filter(resident => resident.species == species)
}

pub fn Resident.range(self, land: Land) -> Range {
  claim result.has(@home) and is_room(land, @species, result)
  claim result.size() == squares_in_reach(land, @species, @home)
  claim every square: Square {
    result.has(square) == can_reach(land, @species, @home, square)
  }

  range_of(land, @species, @home)
}

pub fn Resident.has_water(self, land: Land) -> Bool {
  claim result == can_drink(land, self)

  @range(land).squares().any(square => land.ground[square] == :water)
}

pub fn Highland.route_to_water(self, resident: Resident) -> List<Square> {
  proved require @residents.has(resident)
  claim terminates
  claim never panics
  claim result.last() is some(pool)
    and @land.ground[pool] == :water
    and is_shortest_route(@land, resident.species, resident.home, pool, result)

  // No pool is nearer.
  claim every pool: Square {
    if @land.ground[pool] == :water {
      not can_walk(@land, resident.species, resident.home, pool, result.size - 2)
    }
  }

  range = resident.range(@land)
  pools = range.squares().filter(square => @land.ground[square] == :water)
  nearest = pools.min_by(square => range.steps[square] else panic("the pool is in range"))
    else panic("every resident has water")
  route(@land, resident.species, resident.home, nearest) else panic("the pool is in range")
}

// The way that the nearest herder takes to this square, or none if no herder can get there.
pub fn Highland.walk_to(self, square: Square) -> List<Square>? {
  claim if result is some(squares) {
    is_herders_walk(self, square, squares.size - 1) and any herder in @residents {
      herder.species == :herder and is_shortest_route(@land, :herder, herder.home, square, squares)
    }
  } else {
    not is_roamed_by(self, :herder, square)
  }

  walks = @residents_of(:herder).filter_map(herder => route(@land, :herder, herder.home, square))
  walks.min_by(walk => walk.size)
}
