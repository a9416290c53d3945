import ./helpers { game_in, played }
import ./hillsides { Hillside }
import ./score { score_of }

// The total and the stars. The hillside's way has to be this very plan.
fn outcome(near: Near, written: Str) -> (Int, Int) {
  hillside = Hillside.near(near)
  (journal, way) = (played(near, written), hillside.way())
  expect way.steps.map(step => step.move) == journal.attempt_on(hillside).moves
  expect way.game_after(way.steps.size) == game_in(journal) and game_in(journal).is_over()

  score = score_of(game_in(journal).highland)
  (score.total(), score.stars(hillside.targets()))
}

// Three stars can be won everywhere. A separate solver found these plans and worked out their
// totals.
expect outcome(:first_fold, "4,2,0 4,4,2,f 4,2,1,f 5,3,2,f - -") == (114, 3)
expect outcome(:vicuna_pass, "- 4,2,3,f 6,4,1,f 8,4,3 - - 5,2,1 5,4,2,f 6,2,1,f -") == (149, 3)

expect outcome(:viscacha_rocks, """
  7,3,0 6,0,2,f 6,1,3,f 6,6,2,f 9,0,1 6,5,1,f 5,5,3 3,1,0,f 5,6,1 2,1,1 4,1,1,f 6,3,0,f
  2,2,2,f
  """)
  == (240, 3)

expect outcome(:fox_country, """
  7,2,1 2,3,2 7,3,1 6,1,0,f 2,2,0 8,1,2,f 1,2,1,f - 1,2,3,f 4,2,3,f 7,3,3,f 6,2,3,f
  """)
  == (220, 3)

expect outcome(:dry_season, """
  1,1,3,f 8,4,2 2,2,2,f 4,6,2 3,4,0 3,1,2,f - 6,4,3,f 7,3,0 7,2,0,f 3,4,1 7,3,0 10,2,1
  1,1,0 7,4,1,f 3,5,3,f 7,3,3,f
  """)
  == (241, 3)

expect outcome(:whole_mountain, """
  9,0,0 8,0,1,f 1,5,3 8,2,2 1,0,0,f 2,5,0 8,5,2,f 1,2,2,f 10,4,1,f 1,7,2,f 8,3,2 3,0,1,f
  7,4,2,f 8,5,0,f 11,5,1,f 8,6,0 8,1,1,f - 3,5,1 3,1,0,f
  """)
  == (314, 3)
