// The draws that far hillsides are made from. A number has to give the same hillside for good, so
// they use only `below` and `shuffle`, which Stet keeps the same from one release to the next.
import random { Rng }
import ../grid { Heading, Square, neighbor, square_count }

pub fn from_to(edit dice: Rng, low: Int, high: Int) -> Int { low + dice.below(high - low + 1) }
pub fn one_in(edit dice: Rng, odds: Int) -> Bool { dice.below(odds) == 0 }

pub fn one_of<T: Copy>(edit dice: Rng, choices: [T]) -> T? {
  if choices.is_empty() { none } else { choices[dice.below(choices.size)] }
}

pub fn all_squares() -> List<Square> { List.filled_by(square_count, i => Square(i)) }

pub fn any_square(edit dice: Rng, is_wanted: fn(Square) -> Bool) -> Square? {
  one_of(edit dice, all_squares().filter(is_wanted))
}

// The squares beside a patch. Each is listed once for every side that it shares with the patch, so
// a patch that grows by drawing from them tends to fill its notches.
pub fn fringe_of(patch: [Square]) -> List<Square> {
  patch.flat_map(neighbors_of).filter(square => not patch.has(square))
}

pub fn neighbors_of(square: Square) -> List<Square> {
  Heading.all.filter_map(heading => neighbor(square, heading))
}
