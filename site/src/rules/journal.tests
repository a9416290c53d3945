import ./game { Game }
import ./grid { Corner }
import ./helpers { game_in, played, snug_pen }
import ./pieces { Placement, Pose, Turns }

test "there's no best score until every herd has settled" {
  expect played(:fox_country, "- 2,3,2 1,2,2 - 2,2,0 - - - - 4,2,1").best.is_empty()
}

test "a later piece that loses points doesn't lower the best score" {
  journal = played(:first_fold, "{snug_pen} 9,6,0")
  expect score_of(game_in(journal).highland).total() == 113
  expect journal.best.get("first_fold") == 114
}

test "a higher total replaces the best score" {
  var journal = played(:first_fold, snug_pen)
  journal.best["first_fold"] = 113
  journal.play(:near(:first_fold), :finish)
  expect journal.best.get("first_fold") == 114
}

test "carrying on from a move saves what making the moves up to it does, but no best score" {
  place = each(Near.all.map(near => Hillside.near(near)) + [Hillside.far(100), Hillside.far(437)])
  var by_hand = Journal {}
  for done, step in place.way().steps {
    by_hand.play(place, step.move)
    var carried = Journal {}
    carried.carry_on(place, done + 1)
    expect carried == Journal { attempts: by_hand.attempts }
  }
}

// The last plan lays the straight wall on the same edges as the way does, but doesn't flip it.
test "carrying on adds to a game that's on the way, and unshuffles one that has no moves" {
  var journal =
    played(:first_fold, each("", "4,2,0", "4,2,0 4,4,2,f 4,2,1,f", "4,2,0 4,4,2,f 4,2,1"))
  if journal.attempts.is_empty() { journal.start_over(:near(:first_fold), 7) }
  journal.carry_on(:near(:first_fold), 3)
  expect journal == played(:first_fold, "4,2,0 4,4,2,f 4,2,1,f")
}

test "carrying on is refused if it would lose a game that the way doesn't pass through" {
  place = Hillside.near(:first_fold)
  way = place.way()
  var journal = Journal {}
  journal.attempts["first_fold"] = each(
    played(:first_fold, "7,4,0").attempt_on(place),
    Attempt { moves: [:discard(0)] },
    Attempt { moves: way.first_moves(4) },
    Attempt { moves: way.first_moves(1) + [:discard(7)] },
    Attempt { seed: 7, moves: way.first_moves(1) },
  )
  before = copy journal
  expect journal.carry_on(place, 3) fails WouldLoseGame {}
  expect journal == before
}

const sample_save: Str = embed "sample_save.json"

// A shuffled game is saved as its seed, so a change to how Stet shuffles would garble every one.
test "an earlier save still gives the games that were played, shuffled or not" {
  journal = json.decode<Journal>(sample_save)
  expect score_of(game_in(journal).highland).total() == 114
    and journal.best.get("first_fold") == 114

  pass = journal.replay_on(:near(:vicuna_pass)).game
  expect pass.is_over() and score_of(pass.highland).total() == 24
}

test "a far hillside is saved in a way that leaves the rest readable to an older page" {
  var journal = json.decode<Journal>(sample_save)
  journal.go_to(:far(242))
  journal.play(:far(242), :discard(0))
  saved = json.parse(json.encode(journal))
  expect saved.at("hillside").text() == "first_fold" and saved.at("far").int() == 242
  expect saved.at("attempts").at("far_242").at("moves").item(0).at("discard").int() == 0
}

// These keep the pieces near First Fold's herd. A fourth slot is one that no hand has.
type Slot = Int where 0 <= it <= 3
type Column = Int where 3 <= it <= 6
type Row = Int where 2 <= it <= 5

type Choice = lay(Slot, Column, Row, Turns) | discard(Slot) | finish
type Choices = List<Choice> where it.size <= 4

fn Choice.move(self) -> Move {
  match self {
    :lay(slot, x, y, turns) =>
      :lay(slot, Placement { top_left: Corner { x, y }, pose: Pose { turns } })
    :discard(slot) => :discard(slot)
    :finish => :finish
  }
}

// Two hillsides are near, and two far.
type Place = Int where 0 <= it < 4

// The shortest of their ways has six moves.
type WayMove = Int where 1 <= it <= 5

// `write_in` adds moves to the save without asking the rules, as another version might.
type Step =
  | play(Choice)
  | write_in(Choices)
  | undo
  | start_over(u32?)
  | reload
  | cross(Place)
  | carry_on(WayMove)

type Steps = List<Step> where it.size <= 12

// A plain model keeps every game that a hillside has been through, and never plays a move twice.
data History { place: Hillside, games: List<Game>, best: Int? = none, is_cut_short: Bool = false }

fn History.now(self) -> Game { @games[@games.size - 1] }

fn play_in_both(edit journal: Journal, edit model: History, move: Move) {
  var next = model.now()
  next.play(move) catch _ {
    expect journal.play(model.place, move) fails _
    return
  }

  journal.play(model.place, move)
  model.games.push(next)
  model.is_cut_short = false
  score = score_of(next.highland)
  if score.is_every_herd_settled() and score.total() > (model.best else -1) {
    model.best = score.total()
  }
}

fn write_in_both(edit journal: Journal, edit model: History, move: Move) {
  journal.attempts.get_or_insert(model.place.name(), Attempt {}).moves.push(move)
  var next = model.now()
  next.play(move) catch _ { model.is_cut_short = true }
  if not model.is_cut_short { model.games.push(next) }
}

// If it's refused, the player says yes to starting over.
fn carry_on_in_both(edit journal: Journal, edit model: History, count: Int) {
  var carried = History { place: model.place, games: [model.place.deal()], best: model.best }
  for step in model.place.way().steps[..count] {
    var next = carried.now()
    next.play(step.move)
    carried.games.push(next)
  }

  if model.is_cut_short or (model.games.size > 1 and not carried.games.has(model.now())) {
    expect journal.carry_on(model.place, count) fails WouldLoseGame {}
    journal.start_over(model.place, none)
  }

  journal.carry_on(model.place, count)
  model = carried
}

test "the journal agrees with a plain history of games" (steps: Steps) {
  var journal = Journal {}
  var models = [Hillside.near(:first_fold), :near(:vicuna_pass), :far(242), :far(243)].map(
    place => History { place, games: [place.deal()] }
  )
  var open = 0

  // Random pieces seldom settle a herd, so every run begins by building a pen.
  pen: List<Choice> = [
    :lay(2, 6, 2, 1), :lay(0, 4, 4, 2), :lay(0, 4, 2, 0), :lay(1, 3, 3, 0), :lay(0, 4, 2, 3),
  ]
  for step in pen.map(choice => Step.play(choice)) + steps {
    edit model = models[open]
    match step {
      :play(choice) => play_in_both(edit journal, edit model, choice.move())
      :write_in(choices) => {
        for choice in choices { write_in_both(edit journal, edit model, choice.move()) }
      }
      :undo => {
        journal.undo(model.place)
        if model.games.size > 1 { model.games.pop() }
        model.is_cut_short = false
      }
      :start_over(seed) => {
        journal.start_over(model.place, seed)
        model.games = [model.place.deal(seed: seed)]
        model.is_cut_short = false
      }
      :carry_on(count) => carry_on_in_both(edit journal, edit model, count)
      :reload => journal = json.decode<Journal>(json.encode(journal))
      :cross(to) => {
        open = to
        journal.go_to(models[open].place)
      }
    }

    expect game_in(journal) == models[open].now()
    for kept in models {
      expect journal.best.get(kept.place.name()) == kept.best
      expect journal.replay_on(kept.place).is_cut_short == kept.is_cut_short
    }
  }
}
