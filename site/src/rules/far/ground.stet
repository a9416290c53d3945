// A far hillside's ground: crags in outcrops, a few pools, and grass that spreads in patches.
import random { Rng }
import ../grid { Square, fringe_of, neighbors_of, square_count, squares_apart }
import ../land { Ground, Land }
import ./chance { any_square, from_to, one_in, one_of }

// There's a pool for each herd, and then one for everyone else.
pub data Watered { land: Land, pools: List<Square> }

// Returns none if the pools didn't fit.
pub fn draw_ground(edit dice: Rng, herds: Int) -> Watered? {
  var land = Land { ground: [:scree; square_count] }
  for _ in 0..from_to(edit dice, 4, 5) { raise_crags(edit dice, edit land) }

  // Patches of grass spread from the pools, and from enough other places to make six.
  var springs = List<Square>()
  for _ in 0..6 {
    springs.push(
      try any_square(
        edit dice,
        square => land.ground[square] == :scree
          and springs.all(other => squares_apart(square, other) >= 4),
      )
    )
  }

  pools = springs[..herds + 1]
  for spring in springs {
    land.ground[spring] = if pools.has(spring) { :water } else { :meadow }
  }

  for i, spring in springs {
    var patch: List<Square> = [spring]
    if pools.has(spring) and one_in(edit dice, 4) {
      spread(edit dice, edit land, edit patch, :water, 1)
    }

    spread(edit dice, edit land, edit patch, :meadow, from_to(edit dice, 1, 2))
    spread(
      edit dice,
      edit land,
      edit patch,
      :tussock,
      from_to(edit dice, 2, 4) + if i < herds { 1 } else { 0 },
    )
  }

  Watered { land, pools }
}

// Most outcrops begin on the rim.
fn raise_crags(edit dice: Rng, edit land: Land) {
  is_inland = one_in(edit dice, 4)
  start = any_square(edit dice, square => (neighbors_of(square).size == 4) == is_inland)
    else panic("the map has a rim and an inside")
  land.ground[start] = :crag
  var outcrop: List<Square> = [start]
  spread(edit dice, edit land, edit outcrop, :crag, from_to(edit dice, 0, 3))
}

// Grows a patch over the scree beside it by this many squares, or until it's hemmed in.
fn spread(edit dice: Rng, edit land: Land, edit patch: List<Square>, ground: Ground, squares: Int) {
  for _ in 0..squares {
    bare = fringe_of(patch).filter(square => land.ground[square] == :scree)
    next = one_of(edit dice, bare) else return
    land.ground[next] = ground
    patch.push(next)
  }
}
