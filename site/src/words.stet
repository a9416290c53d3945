// How the page puts things into words.
import ./rules/creatures { Barrier, Species }
import ./rules/highland { Highland }
import ./rules/pieces { Piece }

// Joins names as in "a, b and c".
pub fn listed(names: [Text]) -> Text {
  last = names.last() else return ""
  if names.size == 1 { last } else { "{names[..names.size - 1].join(", ")} and {last}" }
}

pub fn capitalized(text: Str) -> Text { text.first_bytes(1).upper_ascii() + text[1..] }

// Foxes and herders go about alone.
pub fn the_species(species: Species) -> Text {
  if species is :fox | :herder { "the {species.name}" } else { "the {species.plural}" }
}

const number_words: List<Text> = ["no", "one", "two", "three", "four", "five", "six", "seven"]

// This is for a far hillside, which has one herder and at most one fox.
pub fn who_lives_on(highland: Highland) -> Text {
  sizes = highland.residents_of(:alpaca).map(herd => number_words[herd.count])
  herds = if sizes is [only] {
    "A herd of {only} alpacas shares"
  } else if sizes.all(size => size == sizes[0]) {
    "{capitalized(number_words[sizes.size])} herds of {sizes[0]} alpacas share"
  } else {
    "{capitalized(number_words[sizes.size])} herds, of {listed(sizes)} alpacas, share"
  }

  others = [Species.herder, :vicuna, :viscacha, :fox]
    .filter(species => not highland.residents_of(species).is_empty())
    .map(species => if species is :fox | :herder { "a {species.name}" } else { "{species.plural}" })
  "{herds} this hillside with {listed(others)}."
}

pub fn piece_name(piece: Piece) -> Text {
  barriers = piece.barriers()
  if barriers is [only] { return only.label }
  capitalized(listed(barriers.map(barrier => barrier.name.replace("_", " "))))
}

expect listed(["a", "b", "c"]) == "a, b and c"
expect piece_name(Piece("ww")) == "Stone wall"
expect piece_name(Piece("c>ww")) == "Wall and creep hole"
