// The land together with those who live on it, none of whom can ever be cut off from water.
import ./creatures { Species }
import ./grid { Square }
import ./land { Land, Section }
import ./range { Range, can_reach, range_of, route }

// A herd, a wild family or a herder. `count` is how many of them there are.
pub data Resident { species: Species, key home: Square, count: u8 = 1 }

// Other files can't write these fields, so nothing that the page does can break the claim.
pub type Highland { pub readonly land: Land, pub readonly residents: List<Resident> }
  claim everyone_can_drink(@land, @residents)

// These residents would be left with no route to water.
pub data Thirsty { residents: List<Resident> }

pub spec fn can_drink(land: Land, resident: Resident) -> Bool {
  any square: Square {
    land.ground[square] == :water and can_reach(land, resident.species, resident.home, square)
  }
}

pub spec fn everyone_can_drink(land: Land, residents: [Resident]) -> Bool {
  every resident in residents { can_drink(land, resident) }
}

pub fn Highland.new(take land: Land, take residents: List<Resident>) -> Highland {
  claim succeeds == everyone_can_drink(land, residents)
  claim if succeeds { result.land == land and result.residents == residents }

  thirsty = residents.filter(resident => not resident.has_water(land))
  if not thirsty.is_empty() { fail Thirsty { residents: thirsty } }
  Highland { land, residents }
}

pub fn Highland.with_sections(self, sections: [Section]) -> Highland {
  claim succeeds == everyone_can_drink(@land.with_sections(sections), @residents)
  claim if succeeds {
    result.land == @land.with_sections(sections) and result.residents == @residents
  }

  Highland(@land.with_sections(sections), @residents)
}

pub fn Highland.residents_of(self, species: Species) -> List<Resident> {
  @residents.filter(resident => resident.species == species)
}

pub fn Resident.range(self, land: Land) -> Range { range_of(land, @species, @home) }

pub fn Resident.has_water(self, land: Land) -> Bool {
  claim result == can_drink(land, self)

  @range(land).squares().any(square => land.ground[square] == :water)
}

pub fn Highland.route_to_water(self, resident: Resident) -> List<Square> {
  range = resident.range(@land)
  pools = range.squares().filter(square => @land.ground[square] == :water)
  nearest = pools.min_by(square => range.steps[square] else panic("the pool is in range"))
    else panic("every resident has water")
  route(@land, resident.species, resident.home, nearest) else panic("the pool is in range")
}

// The way that the nearest herder takes to this square, or none if no herder can get there.
pub fn Highland.walk_to(self, square: Square) -> List<Square>? {
  walks = @residents_of(:herder).filter_map(herder => route(@land, :herder, herder.home, square))
  walks.min_by(walk => walk.size)
}
