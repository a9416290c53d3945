import ./grid { Corner }
import ./pieces { Pose }
import ./sketch { read_sketch }

fn new_game() -> Game {
  highland = read_sketch("""
    .F. . . . . . . . . .
    . . . . . . . . . . .
    . . . . . . . . . . .
    . . . ~ . . . . . . .
    . . . . . . . . . . .
    . . . . . . . . . . .
    . . . . . . . . . . .
    """)
  Game(highland, pieces("w>w d s g"))
}

fn pieces(recipes: Str) -> List<Piece> { recipes.words().list().map(recipe => Piece(recipe)) }
fn at(x: Int, y: Int) -> Placement { Placement { top_left: Corner { x, y }, pose: Pose {} } }

test "the next piece takes the place of the one that was used, until the pile runs out" {
  var game = new_game()
  game.play(:lay(1, at(5, 5)))
  expect game.hand == pieces("w>w g s")
  game.play(:discard(0))
  expect game.hand == pieces("g s")
  expect game.highland.land.sections().map(section => section.barrier) == [:ditch]
}

test "the game ends with the last piece" {
  var game = new_game()
  for _ in 0..4 { game.play(:discard(0)) }
  expect game.is_over()
}

test "nothing can be laid once the player has finished" {
  var game = new_game()
  game.play(:finish)
  expect game.play(:lay(0, at(5, 5))) fails :game_over
}

test "a bad move is refused with its reason" {
  var game = new_game()
  round_the_fox = Placement { top_left: Corner { x: 0, y: 0 }, pose: Pose { turns: 1 } }
  expect game.play(:lay(0, round_the_fox)) fails :thirsty([Resident { species: :fox, .. }])
  expect game.play(:lay(0, at(11, 0))) fails :off_the_map
  expect game.play(:lay(3, at(5, 5))) fails :no_such_piece
  expect game.play(:discard(-1)) fails :no_such_piece
}

test "no moves, however wild, panic" (moves: List<Move>) {
  var game = new_game()
  for move in moves {
    game.play(move) catch _ { continue }
  }

  expect game.hand.size == min(hand_size, game.pieces_left())
}
