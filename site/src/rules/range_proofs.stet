part of range

// The range holds just the squares within `distance` of home, each with its true distance.
spec fn is_measured(
  land: Land,
  species: Species,
  home: Square,
  range: Range,
  distance: Int,
) -> Bool {
  every square: Square {
    range.has(square) == can_walk(land, species, home, square, distance)
      and if range.steps[square] is some(steps) { is_shortest(land, species, home, square, steps) }
  }
}

// No door is one-way.
proof fn steps_reverse(land: Land, species: Species) {
  claim every a: Square {
    every b: Square {
      if can_step(land, species, a, b) { can_step(land, species, b, a) }
    }
  }
}

proof fn walk_reaches(land: Land, species: Species, from: Square, steps: Steps) {
  claim every to: Square {
    if can_walk(land, species, from, to, steps.count) { can_reach(land, species, from, to) }
  }
}

// Every square within `far` steps of home is also within `near`.
spec fn gains_nothing(land: Land, species: Species, home: Square, near: Int, far: Int) -> Bool {
  every square: Square {
    if can_walk(land, species, home, square, far) { can_walk(land, species, home, square, near) }
  }
}

// Once one more step finds nothing new, no number of steps will.
proof fn stays_put(land: Land, species: Species, home: Square, distance: Int, steps: Int) {
  require can_walk(land, species, home, home, distance)
  require gains_nothing(land, species, home, distance, distance + 1)
  claim gains_nothing(land, species, home, distance, steps)

  if steps > 0 { stays_put(land, species, home, distance, steps - 1) }
}

proof fn search_is_complete(land: Land, species: Species, home: Square, distance: Int) {
  require can_walk(land, species, home, home, distance)
  require gains_nothing(land, species, home, distance, distance + 1)
  claim every square: Square {
    can_reach(land, species, home, square) == can_walk(land, species, home, square, distance)
  }

  prove every steps: Steps { gains_nothing(land, species, home, distance, steps.count) } by {
    stays_put(land, species, home, distance, steps.count)
  }
}

pub proof fn reach_extends(land: Land, species: Species, from: Square) {
  claim every a: Square {
    every b: Square {
      if can_reach(land, species, from, a) and can_step(land, species, a, b) {
        can_reach(land, species, from, b)
      }
    }
  }

  prove every steps: Steps {
    every a: Square {
      every b: Square {
        if can_walk(land, species, from, a, steps.count) and can_step(land, species, a, b) {
          can_reach(land, species, from, b)
        }
      }
    }
  } by {
    walk_reaches(land, species, from, Steps { count: steps.count + 1 })
  }
}

proof fn walk_avoids_crags(land: Land, species: Species, from: Square, steps: Int) {
  claim every to: Square {
    if can_walk(land, species, from, to, steps) and to != from {
      land.ground[from] != :crag and land.ground[to] != :crag
    }
  }

  if steps > 0 { walk_avoids_crags(land, species, from, steps - 1) }
}

// Nobody walks onto a crag, or off one.
pub proof fn reach_avoids_crags(land: Land, species: Species, from: Square) {
  claim every to: Square {
    if can_reach(land, species, from, to) and to != from {
      land.ground[from] != :crag and land.ground[to] != :crag
    }
  }

  prove every steps: Steps {
    every to: Square {
      if can_walk(land, species, from, to, steps.count) and to != from {
        land.ground[from] != :crag and land.ground[to] != :crag
      }
    }
  } by {
    walk_avoids_crags(land, species, from, steps.count)
  }
}

// Whoever can reach one end of a walk can reach the other.
proof fn walk_joins(land: Land, species: Species, from: Square, a: Square, steps: Int) {
  claim every b: Square {
    if can_walk(land, species, a, b, steps) {
      can_reach(land, species, from, a) == can_reach(land, species, from, b)
    }
  }

  if steps > 0 { walk_joins(land, species, from, a, steps - 1) }
  reach_extends(land, species, from)
}

proof fn reach_joins(land: Land, species: Species, from: Square, a: Square) {
  claim every b: Square {
    if can_reach(land, species, a, b) {
      can_reach(land, species, from, a) == can_reach(land, species, from, b)
    }
  }

  prove every steps: Steps {
    every b: Square {
      if can_walk(land, species, a, b, steps.count) {
        can_reach(land, species, from, a) == can_reach(land, species, from, b)
      }
    }
  } by {
    walk_joins(land, species, from, a, steps.count)
  }
}

pub proof fn reach_reverses(land: Land, species: Species) {
  claim every a: Square {
    every b: Square {
      can_reach(land, species, a, b) == can_reach(land, species, b, a)
    }
  } by {
    reach_joins(land, species, a, b)
    reach_joins(land, species, b, a)
  }
}

// Two creatures of one species whose ranges overlap at all have the same range.
pub proof fn overlapping_ranges_match(
  land: Land,
  species: Species,
  a: Square,
  b: Square,
  shared: Square,
) {
  require can_reach(land, species, a, shared) and can_reach(land, species, b, shared)
  claim can_reach(land, species, a, b)
  claim every square: Square {
    can_reach(land, species, a, square) == can_reach(land, species, b, square)
  }

  reach_joins(land, species, a, b)
  reach_joins(land, species, b, a)
}

proof fn range_is_room(land: Land, species: Species, home: Square, range: Range) {
  require every square: Square { range.has(square) == can_reach(land, species, home, square) }
  claim range.has(home) and is_room(land, species, range)

  prove every from: Square {
    if range.has(from) {
      every to: Square { range.has(to) == can_reach(land, species, from, to) }
    }
  } by {
    overlapping_ranges_match(land, species, home, from, from)
  }
}

// `can_walk` adds steps at the end of a walk, and one can be added at its start as well.
proof fn walk_starts_earlier(
  land: Land,
  species: Species,
  first: Square,
  second: Square,
  steps: Int,
) {
  require can_step(land, species, first, second)
  claim every to: Square {
    if can_walk(land, species, second, to, steps) { can_walk(land, species, first, to, steps + 1) }
  }

  if steps > 0 { walk_starts_earlier(land, species, first, second, steps - 1) }
}

proof fn walk_reverses(land: Land, species: Species, from: Square, steps: Int) {
  claim every to: Square {
    if can_walk(land, species, from, to, steps) { can_walk(land, species, to, from, steps) }
  }

  if steps > 0 {
    walk_reverses(land, species, from, steps - 1)
    prove every to: Square {
      every before: Square {
        if can_step(land, species, to, before)
            and can_walk(land, species, before, from, steps - 1) {
          can_walk(land, species, to, from, steps)
        }
      }
    } by {
      walk_starts_earlier(land, species, to, before, steps - 1)
    }
  }
}

// It's just as far there as it is back.
proof fn distance_is_mutual(land: Land, species: Species, a: Square, b: Square) {
  claim can_reach(land, species, a, b) == can_reach(land, species, b, a)
  claim every steps: Int {
    is_shortest(land, species, a, b, steps) == is_shortest(land, species, b, a, steps)
  }

  reach_joins(land, species, a, b)
  reach_joins(land, species, b, a)
  prove every steps: Int {
    is_shortest(land, species, a, b, steps) == is_shortest(land, species, b, a, steps)
  } by {
    walk_reverses(land, species, a, steps)
    walk_reverses(land, species, b, steps)
    walk_reverses(land, species, a, steps - 1)
    walk_reverses(land, species, b, steps - 1)
  }
}

// The prover applies this by itself, wherever a walk is compared with a shortest one.
proof fn spare_steps_do_no_harm(
  land: Land,
  species: Species,
  from: Square,
  to: Square,
  few: Int,
  many: Int,
) {
  about can_walk(land, species, from, to, few), is_shortest(land, species, from, to, many)
  claim if can_walk(land, species, from, to, few) and few < many {
    can_walk(land, species, from, to, many - 1)
  }
}

// Every square of a range but its home is one step from a square that's nearer.
proof fn some_step_leads_back(
  land: Land,
  species: Species,
  home: Square,
  range: Range,
  here: Square,
  nearer: Int,
) {
  require every square: Square { range.has(square) == can_reach(land, species, home, square) }
  require every square: Square {
    if range.steps[square] is some(steps) { is_shortest(land, species, home, square, steps) }
  }

  require nearer >= 0 and range.steps[here] == nearer + 1
  claim any heading: Heading {
    land.step(species, here, heading) is some(next) and range.steps[next] == nearer
  }

  prove every next: Square {
    if can_walk(land, species, home, next, nearer) and can_step(land, species, next, here) {
      range.steps[next] == nearer
    }
  } by {
    prove is_shortest(land, species, home, next, nearer)
  }
}
