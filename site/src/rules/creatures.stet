// Who lives on the highland, what can be built there, and who gets past what.

pub table Species | label: Str | plural: Str {
  alpaca          | "Alpaca"   | "alpacas"
  vicuna          | "Vicuña"   | "vicuñas"
  viscacha        | "Viscacha" | "viscachas"
  fox             | "Fox"      | "foxes"
  herder          | "Herder"   | "herders"
}

pub table Barrier | label: Str   | symbol: Char {
  wall            | "Stone wall" | 'w'
  ditch           | "Ditch"      | 'd'
  low_gap         | "Low gap"    | 'l'
  creep_hole      | "Creep hole" | 'c'
  stile           | "Stile"      | 's'
  gate            | "Gate"       | 'g'
}

pub table can_pass(species: Species, barrier: Barrier) -> Bool {
  :vicuna or :fox    | :ditch      => true
  :viscacha or :fox  | :low_gap    => true
  :viscacha          | :creep_hole => true
  :herder            | :stile      => true
  :alpaca or :herder | :gate       => true
  _                  | _           => false
}

// A wall stops everyone.
claim every species: Species { not can_pass(species, :wall) }

// No two barriers let the same creatures through.
claim every a: Barrier {
  every b: Barrier {
    a == b or any species: Species { can_pass(species, a) != can_pass(species, b) }
  }
}

// No two creatures have the same doors.
claim every a: Species {
  every b: Species {
    a == b or any barrier: Barrier { can_pass(a, barrier) != can_pass(b, barrier) }
  }
}
