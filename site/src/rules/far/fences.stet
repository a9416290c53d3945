// What a far hillside's way builds: a fence round each pen, with doors for those who need them.
import random { Rng }
import ../creatures { Barrier }
import ../grid { Edge, Heading, Square, edge_beside, ends_of, neighbor, squares_apart }
import ../land { Section }
import ./chance { one_in }
import ./pens { Holding, Pen }

// One side of a square in a pen. `beyond` is none at the rim.
data Side { square: Square, edge: Edge, beyond: Square? }

// Returns none if a pen has no room for its doors.
pub fn draw_fences(edit dice: Rng, holding: Holding) -> List<Section>? {
  has_fox = holding.is_home_to(:fox)
  var sections = List<Section>()
  for i, pen in holding.pens {
    // A fold at a dead end can be gated off, and is then safe whatever gets into the pasture.
    inward = sides_of(pen.herd.home).filter(side => side.leads_into(pen))
    is_gated = has_fox and inward.size == 1
    if is_gated {
      sections.push(Section { edge: inward[0].edge, barrier: :gate })
    }

    // A ditch lets the fox in with the vicuñas. The first pen always has one, and a fox has at
    // least two other pens to be kept from.
    has_ditch = not has_fox or is_gated or i == 0
    sections += try draw_fence(edit dice, holding, pen, is_gated, has_ditch)
  }

  sections
}

fn draw_fence(
  edit dice: Rng,
  holding: Holding,
  pen: Pen,
  is_gated: Bool,
  has_ditch: Bool,
) -> List<Section>? {
  land = holding.highland.land
  fence = pen.squares.flat_map(sides_of).filter(
    side => not side.leads_into(pen)
      and not (side.beyond is some(next) and land.ground[next] == :crag)
  )

  // A door on the rim is no use.
  doorways = fence.filter(side => side.beyond is not none)
  stile = try stile_among(doorways, holding, pen)
  var doors: List<Section> = [Section { edge: stile.edge, barrier: :stile }]

  var spare =
    doorways.filter(side => side != stile and not (is_gated and side.square == pen.herd.home))
  dice.shuffle(edit spare)
  if holding.is_home_to(:viscacha) {
    barrier: Barrier = if has_ditch and one_in(edit dice, 2) { :low_gap } else { :creep_hole }
    doors.push(Section { edge: (try spare.pop()).edge, barrier })
  }

  if has_ditch {
    ditch = try spare.pop()
    doors.push(Section { edge: ditch.edge, barrier: :ditch })
    for side in spare.filter(side => do_meet(side.edge, ditch.edge)) {
      if not one_in(edit dice, 3) { doors.push(Section { edge: side.edge, barrier: :ditch }) }
    }
  }

  fence.map(side => doors.first_where(door => door.edge == side.edge)
    else Section { edge: side.edge, barrier: :wall })
}

// The stile goes where the herder's walk to the fold looks shortest.
fn stile_among(doorways: [Side], holding: Holding, pen: Pen) -> Side? {
  herder = holding.highland.residents_of(:herder)[0]
  doorways.min_by(
    side => squares_apart(herder.home, side.beyond else panic("a doorway isn't on the rim"))
      + squares_apart(side.square, pen.herd.home)
  )
}

fn sides_of(square: Square) -> List<Side> {
  Heading.all.map(heading => Side {
    square,
    edge: edge_beside(square, heading),
    beyond: neighbor(square, heading),
  })
}

fn Side.leads_into(self, pen: Pen) -> Bool { @beyond is some(next) and pen.squares.has(next) }

fn do_meet(a: Edge, b: Edge) -> Bool {
  (first, second) = (ends_of(a), ends_of(b))
  [first.0, first.1].any(corner => corner == second.0 or corner == second.1)
}
