import random
import ../creatures { Barrier }
import ../grid { Edge }

test "the pieces, laid as planned, are just the fence" (seed: u32, built: Map<Edge, Barrier>) {
  var dice = random.new(seed)
  fence = built.map((edge, barrier) => Section { edge, barrier })
  var laid = List<Section>()
  for planned in cut_into_pieces(edit dice, fence) {
    expect 1 <= planned.piece.spans.size <= 3
    placement = planned.placement else panic("it's laid")
    laid += planned.piece.sections(placement) else panic("it's on the map")
  }

  expect laid.sorted_by(section => section.edge) == fence.sorted_by(section => section.edge)
}
