// Highlands are written as sketches, with two characters to a square. The first is the symbol of
// its ground. The second says who lives there: a digit for a herd of that many alpacas, V for
// vicuñas, S for viscachas, F for a fox, H for a herder, and a space for nobody.
import ./grid { Square, columns, rows, square_at, square_count }
import ./highland { Highland, Resident }
import ./land { Ground, Land }

// Sketches are part of the program, so a bad one is a bug.
pub fn read_sketch(sketch: Str) -> Highland {
  lines = sketch.lines()
  if lines.size != rows { panic("a sketch has a line for each row") }

  var land = Land { ground: [:scree; square_count] }
  var residents = List<Resident>()
  for row, line in lines {
    marks = line.pad_end(2 * columns)
    for column in 0..columns {
      square = square_at(column, row)
      land.ground[square] = ground_for(Char(marks[2 * column]))
      if resident_for(Char(marks[2 * column + 1]), square) is some(resident) {
        residents.push(resident)
      }
    }
  }

  Highland(land, residents) catch _ { panic("someone in the sketch has no water") }
}

fn ground_for(symbol: Char) -> Ground {
  Ground.all.first_where(ground => ground.symbol == symbol) else panic("no ground has this symbol")
}

fn resident_for(symbol: Char, home: Square) -> Resident? {
  if symbol.to_digit(10) is some(count) {
    return Resident { species: :alpaca, home, count: u8(count) }
  }

  match symbol {
    'V' => Resident { species: :vicuna, home, count: 2 }
    'S' => Resident { species: :viscacha, home }
    'F' => Resident { species: :fox, home }
    'H' => Resident { species: :herder, home }
    ' ' => none
    else => panic("no resident has this symbol")
  }
}
