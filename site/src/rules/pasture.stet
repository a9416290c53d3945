// When a herd of alpacas settles.
import ./grid { Heading, Square, neighbor, square_count }
import ./highland { Highland }
import ./land { Land }
import ./range { Range, can_reach, overlapping_ranges_match, range_of }

// What a herd has within its range. Herds that can reach each other share their grass, so `mouths`
// counts the alpacas in all of them.
pub data Pasture { range: Range, is_enclosed: Bool, has_water: Bool, tufts: Int, mouths: Int }

pub fn Pasture.is_settled(self) -> Bool { @is_enclosed and @has_water and @tufts >= @mouths }

// The pasture of the herd whose fold is on this square.
pub fn pasture_at(highland: Highland, fold: Square) -> Pasture {
  claim result.is_settled()
    == (not can_stray(highland.land, fold)
      and can_find_water(highland.land, fold)
      and tufts_in_reach(highland.land, fold) >= alpacas_in_reach(highland, fold))
  claim result.tufts == tufts_in_reach(highland.land, fold)
  claim result.mouths == alpacas_in_reach(highland, fold)

  land = highland.land
  range = range_of(land, :alpaca, fold)
  squares = range.squares()
  Pasture {
    is_enclosed: not squares.any(square => leads_off_map(land, square)),
    has_water: squares.any(square => land.ground[square] == :water),
    tufts: tufts_in(land, range),
    mouths: highland.residents.sum(other => if other.species == :alpaca and range.has(other.home) {
      Int(other.count)
    } else {
      0
    }),
    range,
  }
}

// The mountainside goes on beyond the map, so an alpaca can wander off wherever the rim is open.
pub fn leads_off_map(land: Land, square: Square) -> Bool {
  Heading.all.any(
    heading => neighbor(square, heading) is none and land.is_open(:alpaca, square, heading)
  )
}

fn tufts_in(land: Land, range: Range) -> Int {
  claim result == range_list(0, square_count)
    .sum(square => if range.has(square) { Int(land.ground[square].tufts) } else { 0 })

  var tufts = 0
  for square in 0..square_count {
    if range.has(square) { tufts += land.ground[square].tufts }
  }

  tufts
}

pub spec fn can_stray(land: Land, fold: Square) -> Bool {
  any square: Square {
    can_reach(land, :alpaca, fold, square) and leads_off_map(land, square)
  }
}

pub spec fn can_find_water(land: Land, fold: Square) -> Bool {
  any square: Square {
    can_reach(land, :alpaca, fold, square) and land.ground[square] == :water
  }
}

pub spec fn tufts_in_reach(land: Land, fold: Square) -> Int {
  range_list(0, square_count).sum(square => if can_reach(land, :alpaca, fold, square) {
    Int(land.ground[square].tufts)
  } else {
    0
  })
}

pub spec fn alpacas_in_reach(highland: Highland, fold: Square) -> Int {
  highland.residents.sum(
    other => if other.species == :alpaca and can_reach(highland.land, :alpaca, fold, other.home) {
      Int(other.count)
    } else {
      0
    }
  )
}

// A settled herd can't be starved by its neighbors, since there's a tuft for every alpaca that can
// get to any square of its pasture.
pub proof fn no_tuft_is_promised_twice(highland: Highland, fold: Square, square: Square) {
  require pasture_at(highland, fold).is_settled()
    and can_reach(highland.land, :alpaca, fold, square)
  claim tufts_in_reach(highland.land, fold)
    >= highland.residents.sum(
      other => if other.species == :alpaca
          and can_reach(highland.land, :alpaca, other.home, square) {
        Int(other.count)
      } else {
        0
      }
    )

  prove every home: Square {
    if can_reach(highland.land, :alpaca, home, square) {
      can_reach(highland.land, :alpaca, fold, home)
    }
  } by {
    overlapping_ranges_match(highland.land, :alpaca, fold, home, square)
  }
}
