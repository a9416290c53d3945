import ./helpers { section }
import ./hillsides { Hillside }
import ./score { score_of }

fn total_after(way: Way, moves: Int) -> Int { score_of(way.game_after(moves).highland).total() }

test "First Fold's way lays four pieces and discards two" {
  way = Hillside.near(:first_fold).way()
  expect List.filled_by(7, moves => total_after(way, moves)) == [69, 69, 69, 69, 114, 114, 114]
  expect way.steps.map(step => step.laid is not none) == [true, true, true, true, false, false]
  expect way.steps[4].piece == Piece("ww") and way.steps[5].piece == Piece("w>w")
  expect way.steps[0].laid
    == [section(4, 2, :north, :wall), section(5, 2, :north, :wall), section(5, 2, :east, :wall)]
}

test "Fox Country's way has 97 points after nine moves, and 220 after twelve" {
  way = Hillside.near(:fox_country).way()
  expect way.steps.size == 12 and total_after(way, 9) == 97 and total_after(way, 12) == 220
}
