// The far hillsides. Each is made from its number, answer first: pens are chosen on drawn ground,
// and the fences round them are cut up to be the deal.
//
// Saved games depend on every draw here and in far/, on their order, and on the order in which
// grid.stet lists the squares that they draw from. far.tests notices if any hillside changes.
import random { Rng }
import unicode
import ./far/chance { from_to, one_of }
import ./far/cutting { cut_into_pieces }
import ./far/fences { draw_fences }
import ./far/pens { draw_holding }
import ./far/totals { way_totals }
import ./layout { Layout, PlannedPiece }
import ./pieces { Piece }
import ./score { Targets }

pub const first_far = 100
pub const last_far = 499

pub type FarNumber = Int where first_far <= it <= last_far

const most_pieces = 22

// The pieces that a way discards look like those that it lays.
const spare_recipes = "ww w>w www ww>w w>ww w>w>w w>w<w wd w>s d>d"

pub fn far_numbers() -> List<FarNumber> {
  claim every number: FarNumber { result.has(number) }
  claim every i in 0..result.size { result[i] == first_far + i }

  numbers = List.filled_by(last_far - first_far + 1, i => FarNumber(first_far + i))
  prove every number: FarNumber { numbers[number - first_far] == number }
  numbers
}

// Three digits, with any spaces round them.
pub fn read_far_number(typed: Str) -> FarNumber? {
  spec trimmed = unicode.trim(typed)
  claim every number: FarNumber {
    (result == number)
      == (trimmed.size == 3
        and trimmed[0] == '0' + number / 100
        and trimmed[1] == '0' + number / 10 % 10
        and trimmed[2] == '0' + number % 10)
  }

  digits = unicode.trim(typed)
  if digits.size != 3 { return none }
  FarNumber.of(try digits.bytes.parse_digits(10))
}

// It reaches nothing outside itself, so the number is all that it can go by.
pub fn far_layout(number: FarNumber) -> Layout uses nothing {
  var dice = random.new(number)
  loop {
    if draw_layout(edit dice, number / 100) is some(layout) { return layout }
  }
}

pub fn far_targets(number: FarNumber) -> Targets { targets_for(way_totals[number - first_far]) }

fn targets_for(way_total: Size) -> Targets {
  claim 0 <= 90 * way_total - 100 * result.two_stars < 100
  claim 0 <= 97 * way_total - 100 * result.three_stars < 100

  // Rounding never puts the third star beyond the way.
  claim result.stars_for(way_total) == 3

  Targets { two_stars: way_total * 90 / 100, three_stars: way_total * 97 / 100 }
}

// Returns none if the draws didn't work out.
fn draw_layout(edit dice: Rng, herds: Int) -> Layout? {
  holding = try draw_holding(edit dice, herds)
  fences = try draw_fences(edit dice, holding)

  // Pens that the crags have all but closed would be no puzzle.
  if fences.size < 8 * herds { return none }

  var plan = cut_into_pieces(edit dice, fences)
  for _ in 0..from_to(edit dice, 1, 2) {
    recipe = try one_of(edit dice, spare_recipes.words().list())
    plan.push(PlannedPiece { piece: Piece(recipe), placement: none })
  }

  if plan.size > most_pieces { return none }

  // The finished fences leave everyone water, so any part of them does, and any order is legal.
  dice.shuffle(edit plan)
  Layout { highland: holding.highland, plan }
}
