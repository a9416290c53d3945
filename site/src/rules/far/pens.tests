import random

type Herds = Int where 1 <= it <= 4

fn first_holding(seed: u32, herds: Herds) -> Holding {
  var dice = random.new(seed)
  loop {
    if draw_holding(edit dice, herds) is some(holding) { return holding }
  }
}

test "each pen feeds and waters its herd, and touches no other" (seed: u32, herds: Herds) {
  holding = first_holding(seed, herds)
  ground = holding.highland.land.ground
  expect holding.pens.size == herds
  for pen in holding.pens {
    expect 0 <= pen.squares.sum(square => Int(ground[square].tufts)) - pen.herd.count <= 1
    expect pen.squares.any(square => ground[square] == :water) and pen.squares.has(pen.herd.home)
    expect fringe_of(pen.squares).all(square => ground[square] == :crag or holding.open.has(square))
  }
}

test "everyone but the alpacas lives on the open land, which has a pool" (seed: u32, herds: Herds) {
  holding = first_holding(seed, herds)
  expect holding.open.squares().any(square => holding.highland.land.ground[square] == :water)
  for resident in holding.highland.residents {
    expect holding.open.has(resident.home) == (resident.species != :alpaca)
  }
}
