// Where a herd's alpacas stand. A herd lives at its fold, and goes out to graze once it has
// settled.
import ./grid { Square }
import ./land { Land }
import ./range { can_reach, range_of }
import ./score { HerdScore }

// `place` tells apart the tufts that share a square.
pub data Tuft { square: Square, place: Int }

// A tuft for each alpaca in the herd at `index`, or no tufts if it's restless and keeps to its
// fold.
pub fn tufts_grazed(index: Int, herds: [HerdScore], land: Land) -> List<Tuft> {
  claim result.size == if herds[index].pasture.is_settled() { herds[index].herd.count } else { 0 }
  claim every tuft in result { herds[index].pasture.range.has(tuft.square) }

  (herd, pasture) = (herds[index].herd, herds[index].pasture)
  if not pasture.is_settled() { return [] }

  sharing = herds[..index].filter(other => pasture.range.has(other.herd.home))
  taken = sharing.sum(other => Int(other.herd.count))
  tufts = pasture.range.squares().flat_map(square => tufts_on(square, land))
  tufts[taken..taken + herd.count]
}

fn tufts_on(square: Square, land: Land) -> List<Tuft> {
  List.filled_by(land.ground[square].tufts, place => Tuft { square, place })
}

// Whether the herd at `index` has to be called in before the land is made into `built`.
pub fn is_called_in(index: Int, herds: [HerdScore], land: Land, built: Land) -> Bool {
  claim result == any tuft in tufts_grazed(index, herds, land) {
    not can_reach(built, :alpaca, herds[index].herd.home, tuft.square)
  }

  range = range_of(built, :alpaca, herds[index].herd.home)
  tufts_grazed(index, herds, land).any(tuft => not range.has(tuft.square))
}
