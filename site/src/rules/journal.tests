import ./helpers { played }

test "there's no best score until every herd has settled" {
  expect played(:fox_country, "- 2,3,2 1,2,2 - 2,2,0 - - - - 4,2,1").best.is_empty()
}

test "a later piece that loses points doesn't lower the best score" {
  journal = played(:first_fold, "4,2,0 4,4,2,f 4,2,1,f 5,3,2,f 9,6,0")
  expect score_of(journal.game().highland).total() == 113
  expect journal.best.get("first_fold") == 114
}

test "a higher total replaces the best score" {
  var journal = played(:first_fold, "4,2,0 4,4,2,f 4,2,1,f 5,3,2,f")
  journal.best["first_fold"] = 113
  journal.play(:first_fold, :finish)
  expect journal.best.get("first_fold") == 114
}
