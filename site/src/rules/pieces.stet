// The pieces that are dealt, and the edges that each covers once it's turned and put somewhere.
import ./creatures { Barrier }
import ./grid { Corner, Heading, columns, edge_between, rows }
import ./land { Section }

// One edge's length of a piece.
pub data Span { from: Corner, to: Corner, barrier: Barrier }

// A piece's spans are measured from the top left of the box that holds it.
pub type Piece { pub readonly spans: List<Span> }

// A piece is first flipped from left to right, and then turned clockwise.
pub type Turns = Int where 0 <= it < 4
pub data Pose { turns: Turns = 0, is_flipped: Bool = false }

pub data Placement { top_left: Corner, pose: Pose }

pub fn Pose.turned(self) -> Pose { Pose { ..self, turns: (@turns + 1) % 4 } }

// A mirror reverses the turns that have been made, so the piece flips just as it lies.
pub fn Pose.flipped(self) -> Pose {
  Pose { turns: (4 - @turns) % 4, is_flipped: not @is_flipped }
}

// A recipe is a walk along the piece, heading east at first. Each letter is a barrier's symbol, and
// < and > turn left and right. So "ww>s" is two lengths of wall and then a stile round the corner.
pub fn Piece.new(recipe: Str) -> Piece {
  var spans = List<Span>()
  var at = Corner { x: 0, y: 0 }, heading = Heading.east
  for symbol in recipe.chars {
    match symbol {
      '<' => heading = heading.turned(-1)
      '>' => heading = heading.turned(1)
      else => {
        barrier = Barrier.all.first_where(barrier => barrier.symbol == symbol)
          else panic("no barrier has this symbol")
        spans.push(Span { from: at, to: at.moved(heading), barrier })
        at = at.moved(heading)
      }
    }
  }

  boxed(spans)
}

fn boxed(spans: [Span]) -> Piece {
  left = spans.map(span => min(span.from.x, span.to.x)).min() else 0
  top = spans.map(span => min(span.from.y, span.to.y)).min() else 0
  Piece { spans: spans.map(span => span.shifted(Corner { x: -left, y: -top })) }
}

fn Span.shifted(self, offset: Corner) -> Span {
  Span {
    from: Corner { x: @from.x + offset.x, y: @from.y + offset.y },
    to: Corner { x: @to.x + offset.x, y: @to.y + offset.y },
    barrier: @barrier,
  }
}

// The kinds of barrier that the piece is made of.
pub fn Piece.barriers(self) -> List<Barrier> {
  Barrier.all.filter(barrier => @spans.any(span => span.barrier == barrier))
}

pub fn Piece.width(self) -> Int { @spans.map(span => max(span.from.x, span.to.x)).max() else 0 }
pub fn Piece.height(self) -> Int { @spans.map(span => max(span.from.y, span.to.y)).max() else 0 }

pub fn Piece.posed(self, pose: Pose) -> Piece {
  boxed(@spans.map(span => Span { ..span, from: pose.apply(span.from), to: pose.apply(span.to) }))
}

fn Pose.apply(self, corner: Corner) -> Corner {
  var moved = Corner { x: if @is_flipped { -corner.x } else { corner.x }, y: corner.y }
  for _ in 0..@turns { moved = Corner { x: -moved.y, y: moved.x } }
  moved
}

// The placement nearest to `wanted` that keeps all of the piece on the map.
pub fn Piece.kept_on_map(self, wanted: Placement) -> Placement {
  posed = @posed(wanted.pose)
  x = wanted.top_left.x.clamp(0, columns - posed.width())
  y = wanted.top_left.y.clamp(0, rows - posed.height())
  Placement { ..wanted, top_left: Corner { x, y } }
}

// Returns none if any of the piece would be off the map.
pub fn Piece.sections(self, placement: Placement) -> List<Section>? {
  if @kept_on_map(placement) != placement { return none }

  spans = @posed(placement.pose).spans.map(span => span.shifted(placement.top_left))
  spans.map(span => Section {
    edge: edge_between(span.from, span.to) else panic("the piece is on the map"),
    barrier: span.barrier,
  })
}
