// One game: a hand of dealt pieces, laid on a highland one at a time.
import ./highland { Highland, Resident, everyone_can_drink, left_thirsty }
import ./pieces { Piece, Placement }

pub const hand_size = 3

// `slot` is a piece's place in the hand.
pub type Move = lay(slot: Int, placement: Placement) | discard(slot: Int) | finish

pub type Refusal = game_over | no_such_piece | off_the_map | thirsty(List<Resident>)

pub type Game {
  pub readonly highland: Highland,
  pub readonly hand: List<Piece>,
  pub readonly pile: List<Piece>,
}

pub fn Game.new(take highland: Highland, pieces: [Piece]) -> Game {
  claim result.hand + result.pile == pieces and result.hand.size == min(hand_size, pieces.size)

  dealt = min(hand_size, pieces.size)
  Game { highland, hand: pieces[..dealt], pile: pieces[dealt..] }
}

pub fn Game.is_over(self) -> Bool { @hand.is_empty() }
pub fn Game.pieces_left(self) -> Int { @hand.size + @pile.size }

// The highland as it would be with this piece laid.
pub fn Game.try_laying(self, slot: Int, placement: Placement) -> Highland {
  // A piece that fits on the map is refused exactly when it would leave someone without water.
  claim if @hand.get(slot) is some(piece) and piece.sections(placement) is some(sections) {
    built = @highland.land.with_sections(sections)
    succeeds == everyone_can_drink(built, @highland.residents)
      and if succeeds { result.land == built }
      and if fails :thirsty(named) { named == left_thirsty(built, @highland.residents) }
  } else {
    fails
  }

  piece = @hand.get(slot) else fail Refusal.no_such_piece
  sections = piece.sections(placement) else fail Refusal.off_the_map
  @highland.with_sections(sections) catch thirsty { fail Refusal.thirsty(thirsty.residents) }
}

pub fn Game.play(edit self, move: Move) {
  claim if fails { identical(self, old self) }
  claim if succeeds and move is not :finish { @pieces_left() == old @pieces_left() - 1 }

  // Only the chosen piece is used up, and the first of the pile is dealt into its place.
  spec held = old @hand
  spec to_come = old @pile
  claim if succeeds and move is :lay(slot, _) | :discard(slot) {
    dealt = min(1, to_come.size)
    @hand == held[..slot] + to_come[..dealt] + held[slot + 1..] and @pile == to_come[dealt..]
  }

  // The player is never stuck, since any piece in the hand can be discarded, and any game finished.
  claim if move is :discard(slot) { succeeds == (0 <= slot < held.size) }
  claim if move is :finish { succeeds == not held.is_empty() and @is_over() }

  // Laying a piece does just what trying it showed, and no other move touches the land.
  claim if succeeds {
    @highland
      == if move is :lay(slot, placement) {
        (old self).try_laying(slot, placement)
      } else {
        old @highland
      }
  }

  claim if move is :lay(slot, placement) and (old self).try_laying(slot, placement) returns _ {
    succeeds
  }

  // Nobody is moved or removed to make room for a wall.
  claim @highland.residents == old @highland.residents

  if @is_over() { fail Refusal.game_over }
  match move {
    :lay(slot, placement) => {
      @highland = @try_laying(slot, placement)
      @replace_piece(slot)
    }
    :discard(slot) => {
      if @hand.get(slot) is none { fail Refusal.no_such_piece }
      @replace_piece(slot)
    }
    :finish => (@hand, @pile) = ([], [])
  }
}

// The new piece takes the old one's slot, so that the others stay where they are.
fn Game.replace_piece(edit self, slot: Int) {
  if @pile.is_empty() { _ = @hand.remove(slot) } else { @hand[slot] = @pile.remove(0) }
}
