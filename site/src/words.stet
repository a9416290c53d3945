// How the page puts things into words.
import ./rules/creatures { Barrier, Species }
import ./rules/pieces { Piece }

// Joins names as in "a, b and c".
pub fn listed(names: [Text]) -> Text {
  last = names.last() else return ""
  if names.size == 1 { last } else { "{names[..names.size - 1].join(", ")} and {last}" }
}

pub fn capitalized(text: Str) -> Text { text.first_bytes(1).upper_ascii() + text[1..] }

// Foxes and herders go about alone.
pub fn the_species(species: Species) -> Text {
  if species is :fox | :herder { "the {species.name}" } else { "the {species.plural}" }
}

pub fn piece_name(piece: Piece) -> Text {
  barriers = piece.barriers()
  if barriers is [only] { return only.label }
  capitalized(listed(barriers.map(barrier => barrier.name.replace("_", " "))))
}

expect listed(["a", "b", "c"]) == "a, b and c"
expect piece_name(Piece("ww")) == "Stone wall"
expect piece_name(Piece("c>ww")) == "Wall and creep hole"
