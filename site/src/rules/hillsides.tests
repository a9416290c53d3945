import ./journal { Journal }
import ./score { score_of }

test "the hillsides lead on through the near ones, and then from 100 to 499" {
  var titles = List<Text>(), next: Hillside? = Hillside.near(:first_fold)
  while next is some(hillside) {
    titles.push(hillside.title())
    next = hillside.next()
  }

  expect titles[..2] == ["First Fold", "Vicuña Pass"] and titles[5] == "The Whole Mountain"
  expect titles[6..] == List.filled_by(400, i => "Far Hillside {100 + i}")
}

test "making a far hillside's way's moves wins three stars, and leaves its total as the best" {
  set_time_limit(120s)
  first = each(100, 150, 200, 250, 300, 350, 400, 450)
  for number in first..first + 50 {
    hillside = Hillside.far(FarNumber(number))
    var journal = Journal {}
    for step in hillside.way().steps { journal.play(hillside, step.move) }

    game = journal.replay_on(hillside).game
    score = score_of(game.highland)
    expect game.is_over() and score.stars(hillside.targets()) == 3
    expect journal.best_on(hillside) == score.total()
  }
}

test "no herd is settled before the first piece" (hillside: Hillside) {
  expect score_of(hillside.deal().highland).herds.all(herd => not herd.pasture.is_settled())
}

test "a shuffle changes only the order of the pieces" (hillside: Hillside, seed: u32) {
  (plain, shuffled) = (hillside.deal(), hillside.deal(seed: seed))
  (before, after) = (plain.hand + plain.pile, shuffled.hand + shuffled.pile)
  expect before.size == after.size
  for piece in before {
    expect before.count(other => other == piece) == after.count(other => other == piece)
  }
}
