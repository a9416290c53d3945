// The draws that far hillsides are made from. A number has to give the same hillside for good, so
// they use only `below` and `shuffle`, which Stet keeps the same from one release to the next.
import random { Rng }
import ../grid { Square, all_squares }

pub fn from_to(edit dice: Rng, low: Int, high: Int) -> Int { low + dice.below(high - low + 1) }
pub fn one_in(edit dice: Rng, odds: Int) -> Bool { dice.below(odds) == 0 }

pub fn one_of<T: Copy>(edit dice: Rng, choices: [T]) -> T? {
  if choices.is_empty() { none } else { choices[dice.below(choices.size)] }
}

pub fn any_square(edit dice: Rng, is_wanted: fn(Square) -> Bool) -> Square? {
  one_of(edit dice, all_squares().filter(is_wanted))
}
