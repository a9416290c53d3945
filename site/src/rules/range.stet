// A creature's range is every square that it can walk to.
import ./creatures { Species }
import ./grid { Heading, Square, square_count }
import ./land { Land }

part range_proofs

// Whether a creature can get from one square to another in no more than this many steps. Every
// claim about ranges rests on this definition, which is never run.
pub spec fn can_walk(land: Land, species: Species, from: Square, to: Square, steps: Int) -> Bool {
  if steps <= 0 { return steps == 0 and from == to }
  can_walk(land, species, from, to, steps - 1) or any before: Square {
    can_walk(land, species, from, before, steps - 1) and can_step(land, species, before, to)
  }
}

pub spec fn can_step(land: Land, species: Species, from: Square, to: Square) -> Bool {
  any heading: Heading { land.step(species, from, heading) == to }
}

pub spec data Steps { count: Int }

pub spec fn can_reach(land: Land, species: Species, from: Square, to: Square) -> Bool {
  any steps: Steps { can_walk(land, species, from, to, steps.count) }
}

pub spec fn squares_in_reach(land: Land, species: Species, home: Square) -> Int {
  range_list(0, square_count).count(square => can_reach(land, species, home, square))
}

pub spec fn is_shortest(
  land: Land,
  species: Species,
  from: Square,
  to: Square,
  steps: Int,
) -> Bool {
  can_walk(land, species, from, to, steps) and not can_walk(land, species, from, to, steps - 1)
}

// The fewest steps from home to each square, or none for a square that's out of reach.
pub data Range { steps: [Int?; square_count] = [none; square_count] }

pub fn Range.has(self, square: Square) -> Bool { @steps[square] is not none }

pub fn Range.size(self) -> Int {
  claim result == range_list(0, square_count).count(square => @has(square))

  @steps.count(steps => steps is not none)
}

pub fn Range.squares(self) -> List<Square> {
  claim every square: Square { result.has(square) == @has(square) }

  var found = List<Square>()
  for square in 0..square_count {
    if @has(square) { found.push(square) }
  }

  found
}

pub fn range_of(land: Land, species: Species, home: Square) -> Range {
  claim terminates
  claim never panics
  claim result.has(home) and is_room(land, species, result)
  claim every square: Square { result.has(square) == can_reach(land, species, home, square) }
  claim every square: Square {
    if result.steps[square] is some(steps) { is_shortest(land, species, home, square, steps) }
  }

  var range = Range {}, distance = 0
  range.steps[home] = 0
  loop {
    invariant distance >= 0 and is_measured(land, species, home, range, distance)

    // Every round but the last adds a square, so the search ends.
    invariant distance <= range.size()
    decreases square_count - range.size()

    wider = range.widened(land, species, distance + 1)

    // Widening looks from the outside in, which finds the same squares since no door is one-way.
    proof steps_reverse(land, species)
    prove is_measured(land, species, home, wider, distance + 1)
    if wider == range {
      proof search_is_complete(land, species, home, distance)
      proof range_is_room(land, species, home, range)
      return range
    }

    range = wider
    distance += 1
  }
}

// Adds the squares that are one step beyond the range, as being `distance` from home.
fn Range.widened(self, land: Land, species: Species, distance: Int) -> Range {
  claim every square: Square {
    result.steps[square]
      == if @borders(land, species, square) { some(distance) } else { @steps[square] }
  }

  var steps = @steps
  for square in 0..square_count {
    if @borders(land, species, square) { steps[square] = distance }
  }

  Range { steps }
}

fn Range.borders(self, land: Land, species: Species, square: Square) -> Bool {
  not @has(square)
    and Heading.all.any(heading => land.step(species, square, heading) is some(next) and @has(next))
}

// The landscape as one species knows it: the ranges that it's cut into.
pub fn rooms_of(land: Land, species: Species) -> List<Range> {
  claim terminates
  claim never panics

  // A crag is in no room, and every other square is in just one.
  claim every square: Square {
    result.count(room => room.has(square)) == Int(land.ground[square] != :crag)
  }

  claim every room in result { is_room(land, species, room) }

  var rooms = List<Range>()
  for square in 0..square_count {
    invariant every room in rooms { is_room(land, species, room) }
    invariant every other: Square {
      rooms.count(room => room.has(other)) <= Int(land.ground[other] != :crag)
    }

    invariant every other in 0..square {
      land.ground[other] == :crag or rooms.any(room => room.has(other))
    }

    if land.ground[square] != :crag and not rooms.any(room => room.has(square)) {
      rooms.push(range_of(land, species, square))
    }
  }

  rooms
}

// From anywhere in a room, a creature can reach the rest of that room, and nowhere else.
pub spec fn is_room(land: Land, species: Species, room: Range) -> Bool {
  every from: Square {
    every to: Square {
      if room.has(from) { room.has(to) == can_reach(land, species, from, to) }
    }
  }
}

// Each of these squares is one step on from the last.
pub spec fn is_path(land: Land, species: Species, squares: [Square]) -> Bool {
  every i in 1..squares.size { can_step(land, species, squares[i - 1], squares[i]) }
}

pub spec fn is_shortest_route(
  land: Land,
  species: Species,
  from: Square,
  to: Square,
  squares: [Square],
) -> Bool {
  squares.first() == from
    and squares.last() == to
    and is_path(land, species, squares)
    and is_shortest(land, species, from, to, squares.size - 1)
}

// A shortest way from one square to another, including both.
pub fn route(land: Land, species: Species, from: Square, to: Square) -> List<Square>? {
  claim terminates
  claim never panics
  claim (result is not none) == can_reach(land, species, from, to)
  claim if result is some(squares) { is_shortest_route(land, species, from, to, squares) }

  // The search spreads out from the goal, which gives the same distances as walking toward it.
  proof distance_is_mutual(land, species, from, to)
  around_goal = range_of(land, species, to)
  length = try around_goal.steps[from]
  var here = from
  var squares: List<Square> = [from]
  for left in reverse 0..length {
    invariant around_goal.steps[here] == left and squares.size == length - left + 1
    invariant squares.first() == from and squares.last() == here and is_path(land, species, squares)

    nearby = Heading.all.filter_map(heading => land.step(species, here, heading))
    proof some_step_leads_back(land, species, to, around_goal, here, left)
    prove any next in nearby { around_goal.steps[next] == left }
    here = nearby.first_where(next => around_goal.steps[next] == left)
      else panic("some neighbor is nearer the goal")
    squares.push(here)
  }

  squares
}
