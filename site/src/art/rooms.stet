// The land as one species experiences it: its rooms, its doors and its paths.
import ../rules/creatures { Species, can_pass }
import ../rules/grid { Edge, Heading, Square, columns, edge_beside, neighbor, rows }
import ../rules/highland { Highland, is_roamed_by }
import ../rules/land { Land }
import ../rules/pasture { leads_off_map }
import ../rules/range { Range, is_room, reach_reverses, rooms_of }
import ./geometry {
  area_of, edge_points, laid_between, line_through, margin, middle_of, sky_height, square_size,
}
import ./tassels { tassel_of }
import ./terrain { pools_in }

// Families that a wall has parted take turns at two colors.
table tint(species: Species, is_second: Bool) -> Literal {
  :alpaca   | _     => "#fff3f0"
  :vicuna   | false => "#ff9500"
  :viscacha | false => "#9a63f0"
  :fox      | false => "#f0452a"
  :herder   | false => "#2f8bf0"
  _         | true  => "#00b3a1"
}

// A room that none of the species lives in has no color.
data Room { squares: List<Square>, color: Literal? }

fn rooms(highland: Highland, species: Species) -> List<Room> {
  claim every square: Square {
    result.count(room => room.squares.has(square)) == Int(highland.land.ground[square] != :crag)
  }

  // A square is tinted exactly when someone of this species can get to it.
  claim every room in result {
    every square in room.squares {
      (room.color is not none) == is_roamed_by(highland, species, square)
    }
  }

  rooms_of(highland.land, species)
    .map(range => Room { squares: range.squares(), color: color_of(range, highland, species) })
}

fn color_of(range: Range, highland: Highland, species: Species) -> Literal? {
  proved require is_room(highland.land, species, range)
  claim every square: Square {
    if range.has(square) {
      (result is not none) == is_roamed_by(highland, species, square)
    }
  }

  proof reach_reverses(highland.land, species)
  occupant = try highland.residents_of(species).find_where(resident => range.has(resident.home))
  is_pen =
    species == :alpaca and not range.squares().any(square => leads_off_map(highland.land, square))
  if is_pen { tassel_of(occupant).color } else { tint(species, occupant % 2 == 1) }
}

pub view Rooms(highland: Highland, species: Species) {
  live found = rooms(highland, species)

  <g class="rooms">
    <path class="shade" d={area_of(highland.land.squares_of(:crag))}/>
    for i, room in @found key i {
      if room.color is some(color) {
        <path class="room" d={area_of(room.squares)} style.fill={color}/>
        <path class="bounds" d={bounds(room, highland.land, species)} style.stroke={color}/>
      } else {
        <path class="shade shut" d={area_of(room.squares)}/>
      }
    }
    // Water is washed with blue again, so that no tint can hide it.
    <path class="pools" d={pools_in(highland.land.ground)}/>
  </g>
}

// Every edge that stops this species from somewhere in the room. The rim doesn't stop an alpaca.
fn bounds(room: Room, land: Land, species: Species) -> Text {
  var path = ""
  for square in room.squares {
    for heading in Heading.all.filter(heading => land.step(species, square, heading) is none) {
      is_open_rim = neighbor(square, heading) is none and land.is_open(species, square, heading)
      if species == :alpaca and is_open_rim { continue }

      (from, to) = edge_points(edge_beside(square, heading))
      path.add(line_through([from, to]))
    }
  }

  path
}

// The same rooms, small and plain.
pub view FloorPlan(highland: Highland, species: Species) {
  live found = rooms(highland, species)

  <svg
    class="floor-plan"
    viewBox="{margin} {sky_height} {columns * square_size} {rows * square_size}"
    aria-hidden="true"
  >
    for i, room in @found key i {
      color = room.color else continue
      <path class="floor" d={area_of(room.squares)} style.fill={color}/>
      <path class="partition" d={bounds(room, highland.land, species)}/>
    }
  </svg>
}

// The edges that someone of this species can get to and step across.
fn crossings(highland: Highland, species: Species) -> Set<Edge> {
  var edges = Set<Edge>()
  for resident in highland.residents_of(species) {
    for square in resident.range(highland.land).squares() {
      for heading in Heading.all {
        if highland.land.step(species, square, heading) is not none {
          edges.add(edge_beside(square, heading))
        }
      }
    }
  }

  edges
}

// A pair of arrows across each door that this species uses.
pub view Doors(highland: Highland, species: Species) {
  live used = crossings(highland, species)

  for section in highland.land.sections().filter(section => @used.has(section.edge)) {
    (from, to) = edge_points(section.edge)
    <path
      class="door"
      data-barrier={section.barrier}
      transform={laid_between(from, to)}
      d="M-7-20L0-29L7-20ZM-7 20L0 29L7 20Z"
    />
  }
}

// Herders walk to the folds, and everyone else walks to water.
fn routes_of(highland: Highland, species: Species) -> List<List<Square>> {
  if species == :herder {
    highland.residents_of(:alpaca).filter_map(herd => highland.walk_to(herd.home))
  } else {
    highland.residents_of(species).map(resident => highland.route_to_water(resident))
  }
}

pub view Tracks(highland: Highland, species: Species) {
  live routes = routes_of(highland, species)

  for i, route in @routes key i {
    <path class="track" d={line_through(route.map(middle_of))}/>
  }
}
