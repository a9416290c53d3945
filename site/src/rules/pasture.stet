// When a herd of alpacas settles.
import ./grid {
  Heading, Square, column_of, columns, edge_beside, neighbor, row_of, rows, square_count,
}
import ./highland { Highland }
import ./land { Land }
import ./range {
  Range, can_reach, overlapping_ranges_match, range_of, reach_avoids_crags, reach_extends,
}

// What a herd has within its range. Herds that can reach each other share their grass, so `mouths`
// counts the alpacas in all of them.
pub data Pasture { range: Range, is_enclosed: Bool, has_water: Bool, tufts: Int, mouths: Int }

pub fn Pasture.is_settled(self) -> Bool { @is_enclosed and @has_water and @tufts >= @mouths }

// The pasture of the herd whose fold is on this square.
pub fn pasture_at(highland: Highland, fold: Square) -> Pasture {
  claim result.is_settled() == should_settle(highland, fold)
  claim result.is_enclosed == not can_stray(highland.land, fold)
  claim result.tufts == tufts_in_reach(highland.land, fold)
  claim result.mouths == alpacas_in_reach(highland, fold)
  claim every square: Square {
    result.range.has(square) == can_reach(highland.land, :alpaca, fold, square)
  }

  land = highland.land
  range = range_of(land, :alpaca, fold)
  squares = range.squares()
  Pasture {
    is_enclosed: not squares.any(square => leads_off_map(land, square)),
    has_water: squares.any(square => land.ground[square] == :water),
    tufts: tufts_in(land, range),
    mouths: highland.residents.sum(other => if other.species == :alpaca and range.has(other.home) {
      Int(other.count)
    } else {
      0
    }),
    range,
  }
}

// The mountainside goes on beyond the map, so an alpaca can wander off wherever the rim is open.
pub fn leads_off_map(land: Land, square: Square) -> Bool {
  claim result == has_way_out(land, square)

  Heading.all.any(
    heading => neighbor(square, heading) is none and land.is_open(:alpaca, square, heading)
  )
}

fn tufts_in(land: Land, range: Range) -> Int {
  claim result == range_list(0, square_count)
    .sum(square => if range.has(square) { Int(land.ground[square].tufts) } else { 0 })

  var tufts = 0
  for square in 0..square_count {
    if range.has(square) { tufts += land.ground[square].tufts }
  }

  tufts
}

pub spec fn should_settle(highland: Highland, fold: Square) -> Bool {
  not can_stray(highland.land, fold)
    and can_find_water(highland.land, fold)
    and tufts_in_reach(highland.land, fold) >= alpacas_in_reach(highland, fold)
}

pub spec fn can_stray(land: Land, fold: Square) -> Bool {
  any square: Square {
    can_reach(land, :alpaca, fold, square) and has_way_out(land, square)
  }
}

// This spells out the rim and the gate, and doesn't ask `neighbor` or `is_open` as the code does,
// so that one slip can't change both.
pub spec fn has_way_out(land: Land, square: Square) -> Bool {
  (row_of(square) == 0 and is_bare_or_gated(land, square, :north))
    or (column_of(square) == columns - 1 and is_bare_or_gated(land, square, :east))
    or (row_of(square) == rows - 1 and is_bare_or_gated(land, square, :south))
    or (column_of(square) == 0 and is_bare_or_gated(land, square, :west))
}

spec fn is_bare_or_gated(land: Land, square: Square, side: Heading) -> Bool {
  land.barriers[edge_beside(square, side)] is none | some(:gate)
}

pub spec fn can_find_water(land: Land, fold: Square) -> Bool {
  any square: Square {
    can_reach(land, :alpaca, fold, square) and land.ground[square] == :water
  }
}

pub spec fn tufts_in_reach(land: Land, fold: Square) -> Int {
  range_list(0, square_count).sum(square => if can_reach(land, :alpaca, fold, square) {
    Int(land.ground[square].tufts)
  } else {
    0
  })
}

pub spec fn alpacas_in_reach(highland: Highland, fold: Square) -> Int {
  highland.residents.sum(
    other => if other.species == :alpaca and can_reach(highland.land, :alpaca, fold, other.home) {
      Int(other.count)
    } else {
      0
    }
  )
}

// A settled herd can't lose an alpaca. Wherever one stands, a bare edge or a gate beside it leads
// only to a crag or to more of the pasture, and never off the map.
pub proof fn no_settled_alpaca_gets_out(
  highland: Highland,
  fold: Square,
  square: Square,
  side: Heading,
) {
  spec pasture = pasture_at(highland, fold)

  require pasture.is_settled() and pasture.range.has(square)
  require is_bare_or_gated(highland.land, square, side)

  claim neighbor(square, side) is some(next)
    and (highland.land.ground[next] == :crag or pasture.range.has(next))

  reach_avoids_crags(highland.land, :alpaca, fold)
  reach_extends(highland.land, :alpaca, fold)
}

// A settled herd can't be starved by its neighbors, since there's a tuft for every alpaca that can
// get to any square of its pasture.
pub proof fn no_tuft_is_promised_twice(highland: Highland, fold: Square, square: Square) {
  require pasture_at(highland, fold).is_settled()
    and can_reach(highland.land, :alpaca, fold, square)
  claim tufts_in_reach(highland.land, fold)
    >= highland.residents.sum(
      other => if other.species == :alpaca
          and can_reach(highland.land, :alpaca, other.home, square) {
        Int(other.count)
      } else {
        0
      }
    )

  prove every home: Square {
    if can_reach(highland.land, :alpaca, home, square) {
      can_reach(highland.land, :alpaca, fold, home)
    }
  } by {
    overlapping_ranges_match(highland.land, :alpaca, fold, home, square)
  }
}
