// Where a far hillside's way will pen its herds, and where everyone lives. The pens are chosen
// first, and each herd is as large as its pen can feed.
import random { Rng }
import ../creatures { Species }
import ../grid { Square, all_squares, fringe_of, squares_apart }
import ../highland { Highland, Resident }
import ../land { Land }
import ../range { Range, range_of }
import ./chance { any_square, from_to, one_of }
import ./ground { draw_ground }

pub data Pen { squares: List<Square>, herd: Resident }

// `open` is the land outside the pens. It's all of a piece
// and has a pool, and everyone but the alpacas lives on it. So the pens part no families, and leave
// nobody thirsty.
pub data Holding { highland: Highland, pens: List<Pen>, open: Range }

pub fn Holding.is_home_to(self, species: Species) -> Bool {
  @highland.residents.any(resident => resident.species == species)
}

// Returns none if the draws didn't work out.
pub fn draw_holding(edit dice: Rng, herds: Int) -> Holding? {
  watered = try draw_ground(edit dice, herds)
  var land = watered.land

  // A pen is as closed as a crag, until it's given its doors.
  var outside = copy land, pens = List<Pen>()
  for pool in watered.pools[..herds] {
    pen = try draw_pen(edit dice, land, pool, pens)
    for square in pen.squares { outside.ground[square] = :crag }
    pens.push(pen)
  }

  open = range_of(outside, :herder, watered.pools[herds])
  cut_off = all_squares().filter(square => outside.ground[square] != :crag and not open.has(square))
  if cut_off.size > 3 { return none }

  // The odd corner that a pen would cut off is given over to crags.
  for square in cut_off { land.ground[square] = :crag }

  var residents = pens.map(pen => pen.herd)
  for species in draw_other_species(edit dice, herds) {
    home = try draw_home(edit dice, land, open, residents)
    residents.push(Resident { species, home, count: if species == :vicuna { 2 } else { 1 } })
  }

  highland = Highland(land, residents.sorted_by(resident => resident.home)) catch _ {
    panic("every pen has a pool, and so has the open land")
  }

  Holding { highland, pens, open }
}

// A pen grows from its pool until it has enough grass. No square has more than two tufts, so at
// most one is spare. It never touches another pen, so that each has a fence of its own.
fn draw_pen(edit dice: Rng, land: Land, pool: Square, others: [Pen]) -> Pen? {
  taken = others.flat_map(other => other.squares + fringe_of(other.squares))
  if taken.has(pool) { return none }

  alpacas = from_to(edit dice, 4, 7)
  var squares: List<Square> = [pool]
  while squares.sum(square => Int(land.ground[square].tufts)) < alpacas {
    fringe =
      fringe_of(squares).filter(square => land.ground[square] != :crag and not taken.has(square))

    // A square with no grass is only worth taking in if it fills a notch.
    worthy = fringe.filter(
      square => land.ground[square].tufts > 0 or fringe.count(other => other == square) > 1
    )
    squares.push(try one_of(edit dice, worthy))
  }

  fold = try one_of(edit dice, squares.filter(square => land.ground[square].tufts > 0))
  Pen { squares, herd: Resident { species: :alpaca, home: fold, count: u8(alpacas) } }
}

// Who lives here besides the herds, with an entry for each herder, fox and wild family.
fn draw_other_species(edit dice: Rng, herds: Int) -> List<Species> {
  var wanted: List<Species> = [:herder]
  wanted += List.filled(from_to(edit dice, 1, 2), Species.vicuna)
  if herds >= 2 {
    wanted += List.filled(from_to(edit dice, 1, 2), Species.viscacha)
  }

  if herds >= 3 { wanted.push(:fox) }
  wanted
}

// They live on scree, where they hide no tuft, and not next door to anyone.
fn draw_home(edit dice: Rng, land: Land, open: Range, others: [Resident]) -> Square? {
  any_square(
    edit dice,
    square => open.has(square)
      and land.ground[square] == :scree
      and others.all(other => squares_apart(square, other.home) >= 2),
  )
}
