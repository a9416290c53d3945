// Points come from snug pastures, short walks and unbroken wild ranges.
import ./creatures { Species }
import ./grid { Square }
import ./highland { Highland, Resident, is_herders_walk, is_roamed_by }
import ./pasture { Pasture, pasture_at, should_settle }
import ./range { can_reach, is_room, squares_in_reach }

pub const points_per_alpaca = 5
pub const most_snug_points = 10
pub const cost_per_spare_tuft = 2
pub const fox_proof_points = 8

// A walk earns a point for each step that it's shorter than this.
pub const long_walk = 15

// `walk` is the steps from the nearest herder to the fold, or none if no herder can get there.
pub data HerdScore { herd: Resident, pasture: Pasture, walk: Int?, is_fox_proof: Bool }

// `squares` is the range of whichever of the species' families has the least room.
pub data WildScore { key species: Species, squares: Int, is_parted: Bool }

pub data Score { herds: List<HerdScore>, wild: List<WildScore> }

pub table squares_per_point(species: Species) -> Int? {
  :vicuna                    => 1
  :viscacha                  => 2
  :alpaca or :fox or :herder => none
}

pub fn score_of(highland: Highland) -> Score {
  claim terminates
  claim never panics

  // Every herd is judged once, and in the order that the page gives out their tassels.
  spec flocks = highland.residents.filter(resident => resident.species == :alpaca)
  claim result.herds.map(judged => judged.herd) == flocks
  claim every judged in result.herds { judged.pasture == pasture_at(highland, judged.herd.home) }
  claim every judged in result.herds {
    judged.pasture.is_settled() == should_settle(highland, judged.herd.home)
  }

  claim result.is_every_herd_settled() == should_all_settle(highland)

  claim every judged in result.herds {
    if judged.walk is some(steps) {
      is_herders_walk(highland, judged.herd.home, steps)
    } else {
      not is_roamed_by(highland, :herder, judged.herd.home)
    }
  }

  spec has_fox = lives_here(highland, :fox)
  claim every judged in result.herds {
    judged.is_fox_proof == (has_fox and not is_roamed_by(highland, :fox, judged.herd.home))
  }

  // The vicuñas and the viscachas are each scored once if they live here, and nobody else is.
  claim every species: Species {
    result.wild.count(wild => wild.species == species)
      == Int(species is :vicuna | :viscacha and lives_here(highland, species))
  }

  claim every wild in result.wild { is_true_to_the_land(highland, wild) }

  foxes = highland.residents_of(:fox).map(fox => fox.range(highland.land))
  prove foxes.is_empty() == not has_fox
  prove every square: Square {
    foxes.any(range => range.has(square)) == is_roamed_by(highland, :fox, square)
  }

  herds = highland.residents_of(:alpaca).map(herd => HerdScore {
    herd,
    pasture: pasture_at(highland, herd.home),
    walk: highland.walk_to(herd.home).map(squares => squares.size - 1),
    // There's no credit for keeping foxes out where there are none.
    is_fox_proof: not foxes.is_empty() and not foxes.any(range => range.has(herd.home)),
  })

  Score { herds, wild: Species.all.filter_map(species => wild_score(highland, species)) }
}

pub spec fn should_all_settle(highland: Highland) -> Bool {
  every resident in highland.residents {
    if resident.species == :alpaca { should_settle(highland, resident.home) }
  }
}

spec fn lives_here(highland: Highland, species: Species) -> Bool {
  any resident in highland.residents { resident.species == species }
}

// The range is the smallest that any family has, and they're parted if any two can't meet.
spec fn is_true_to_the_land(highland: Highland, wild: WildScore) -> Bool {
  (land, species) = (highland.land, wild.species)
  families = highland.residents.filter(resident => resident.species == species)
  can_all_meet = every a in families {
    every b in families { can_reach(land, species, a.home, b.home) }
  }

  wild.is_parted != can_all_meet
    and (any family in families { squares_in_reach(land, species, family.home) == wild.squares })
    and (every family in families { squares_in_reach(land, species, family.home) >= wild.squares })
}

fn wild_score(highland: Highland, species: Species) -> WildScore? {
  claim (result is not none) == (species is :vicuna | :viscacha and lives_here(highland, species))
  claim if result is some(wild) {
    wild.species == species and is_true_to_the_land(highland, wild)
  }

  if squares_per_point(species) is none { return none }

  families = highland.residents_of(species)
  ranges = families.map(family => family.range(highland.land))
  smallest = try ranges.min_by(range => range.size())

  // Two families that can each reach a third can reach each other.
  prove is_room(highland.land, species, smallest)
  WildScore {
    species,
    squares: smallest.size(),
    is_parted: families.any(family => not smallest.has(family.home)),
  }
}

// What a herd earns, part by part.
pub data HerdPoints { settled: Int = 0, snug: Int = 0, walk: Int = 0, fox_proof: Int = 0 }

pub fn HerdPoints.total(self) -> Int { @settled + @snug + @walk + @fox_proof }

pub fn HerdScore.points(self) -> HerdPoints {
  claim if not @pasture.is_settled() { result == HerdPoints {} }
  claim if @pasture.is_settled() { result.settled == Int(@herd.count) * points_per_alpaca }

  // However roomy the pasture or long the walk, neither takes away what settling earned.
  claim result.snug >= 0 and result.walk >= 0 and result.fox_proof >= 0

  if not @pasture.is_settled() { return HerdPoints {} }
  spare_tufts = @pasture.tufts - @pasture.mouths
  HerdPoints {
    settled: Int(@herd.count) * points_per_alpaca,
    snug: max(0, most_snug_points - spare_tufts * cost_per_spare_tuft),
    walk: if @walk is some(steps) { max(0, long_walk - steps) } else { 0 },
    fox_proof: if @is_fox_proof { fox_proof_points } else { 0 },
  }
}

pub fn WildScore.points(self) -> Int {
  @squares / (squares_per_point(@species) else panic("this species has no wild range"))
}

pub fn Score.total(self) -> Int {
  @herds.sum(herd => herd.points().total()) + @wild.sum(wild => wild.points())
}

pub fn Score.is_every_herd_settled(self) -> Bool { @herds.all(herd => herd.pasture.is_settled()) }

pub fn Score.stars(self, targets: Targets) -> Int {
  claim 0 <= result <= 3 and (result > 0) == @is_every_herd_settled()

  if @is_every_herd_settled() { targets.stars_for(@total()) } else { 0 }
}

// The totals that earn the second and third stars. Settling every herd earns the first.
pub data Targets { two_stars: Int, three_stars: Int }

pub fn Targets.stars_for(self, total: Int) -> Int {
  if total >= @three_stars { 3 } else if total >= @two_stars { 2 } else { 1 }
}
