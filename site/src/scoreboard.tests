import test_tabs { css, open_tab }
import ./helpers/gestures { build_most_of_a_pen, hold, lay }
import ./helpers/saves { open_saved }
import ./rules/helpers { played, snug_pen }

with test_tabs

test "before any wall, only the vicuñas' range scores" {
  tab = open_tab("/")

  // Eight of the 77 squares are crags.
  expect tab.texts(css(".total")) == ["69 points"]
  expect tab.texts(css(".reason"))
    == ["Needs an enclosure with water and 5 tufts", "An unbroken range of 69 squares"]
  expect tab.texts(css(".goal")) == ["Settle every herd for the first star."]
}

test "a closed pen settles the herd, and each part of the score is shown" {
  tab = open_tab("/")
  build_most_of_a_pen(tab)
  expect tab.count(css("#map .herd.settled")) == 0
  lay(tab, 4.5, 2.5)
  expect tab.count(css("#map .herd.settled")) == 1

  // The stile is on the far side, so the herder goes one down, five across, two up and one back.
  expect tab.texts(css(".herd-red .reason"))
    == ["5 settled +25", "1 tuft spare +8", "9-step walk +6"]
  expect tab.texts(css(".points")) == ["39", "63"]
  expect tab.texts(css(".total")) == ["102 points"]
  expect tab.texts(css(".goal")) == ["Reach 105 points for a second star."]

  // A ditch cut into the wall gives the vicuñas their six squares back.
  hold(tab, 1)
  lay(tab, 5.5, 2.5)
  expect tab.texts(css(".points")) == ["39", "69"]
  expect tab.count(css(".scoreboard .star.earned")) == 2

  // That was the last piece.
  expect tab.texts(css(".goal")) == ["113 points would have earned a third star."]
}

test "a game that ends with a herd loose says what would have earned the first star" {
  tab = open_tab("/")
  for _ in 0..6 {
    expect tab.texts(css(".goal")) == ["Settle every herd for the first star."]
    tab.click("Discard")
  }

  expect tab.texts(css(".goal")) == ["Settling every herd would have earned the first star."]
  tab.click("Undo")
  expect tab.texts(css(".goal")) == ["Settle every herd for the first star."]
}

test "a finished game says what would have earned the second star, until it's undone" {
  tab = open_tab("/")
  build_most_of_a_pen(tab)
  lay(tab, 4.5, 2.5)
  tab.click("Finish")
  expect tab.texts(css(".goal")) == ["105 points would have earned a second star."]
  tab.click("Undo")
  expect tab.texts(css(".goal")) == ["Reach 105 points for a second star."]
}

test "a game at 110 asks for the third star, and once it's over says what would have earned it" {
  tab = open_saved(played(:first_fold, "{snug_pen} 6,4,1"))
  expect tab.texts(css(".total")) == ["110 points"]
  expect tab.texts(css(".goal")) == ["Reach 113 points for a third star."]
  tab.click(each("Finish", "Discard"))
  expect tab.texts(css(".goal")) == ["113 points would have earned a third star."]
}

test "cutting off the spare tuft makes the pasture snug" {
  tab = open_tab("/")
  build_most_of_a_pen(tab)
  lay(tab, 4.5, 2.5)
  hold(tab, 1, turns: 2)
  lay(tab, 5.5, 2.5)
  expect tab.texts(css(".herd-red .reason"))[1] == "Snug +10"
}

test "walling both ends of the pass makes one pasture for two herds, and parts the vicuñas" {
  tab = open_saved(played(:vicuna_pass, "4,2,1 - - - - - - 8,2,1"))

  // The pass has 13 tufts for ten alpacas, and there are 24 squares to its west.
  expect tab.texts(css(".herd-blue .reason"))
    == ["4 settled +20", "3 tufts spare +4", "Herder shut out +0"]
  expect tab.texts(css(".wild-vicuna .reason")) == ["Parted: the smaller range is 24 squares"]
  expect tab.texts(css(".points")) == ["34", "24", "24"]
}

test "neither herd settles in a pasture that has grass for each but not for both" {
  tab = open_saved(played(:vicuna_pass, "4,2,1 7,3,3 7,4,1 - - - - 8,2,1"))
  for herd in [".herd-red", ".herd-blue"] {
    expect tab.texts(css("{herd} .reason")) == ["Too little grass: 9 tufts for 10 alpacas"]
  }

  expect tab.count(css("#map .herd.settled")) == 0
}

test "a fold is fox-proof behind a gate, and not behind a ditch" {
  pasture = "7,2,1 2,3,2 7,3,1 6,1,0,f 2,2,0 8,1,2,f"
  gated = open_saved(played(:fox_country, "{pasture} 1,2,1,f - 1,2,3,f 4,2,3,f 7,3,3,f 6,2,3,f"))
  expect gated.texts(css(".herd-blue .reason"))
    == ["7 settled +35", "Snug +10", "3-step walk +12", "Fox-proof fold +8"]
  expect gated.texts(css(".herd-red .reason")).last() == "Fox-proof fold +8"
  expect gated.texts(css(".total")) == ["220 points"]

  ditched = open_saved(played(:fox_country, "- 2,3,2 1,2,2 - 2,2,0 - - - - 4,2,1"))
  expect ditched.texts(css(".herd-red .reason")).last() == "Fox reaches fold +0"
}

test "the fox reaches the purple herd's fold in Dry Season's three-star plan" {
  tab = open_saved(played(:dry_season, """
    1,1,3,f 8,4,2 2,2,2,f 4,6,2 3,4,0 3,1,2,f - 6,4,3,f 7,3,0 7,2,0,f 3,4,1 7,3,0 10,2,1
    1,1,0 7,4,1,f 3,5,3,f 7,3,3,f
    """))
  expect tab.texts(css(".total")) == ["241 points"]
  expect tab.texts(css(".herd-purple .reason")).last() == "Fox reaches fold +0"
}

test "each loose herd asks for its own tufts, though they share the open hillside" {
  tab = open_saved(played(:vicuna_pass, ""))
  expect tab.texts(css(".reason"))[..2]
    == ["Needs an enclosure with water and 6 tufts", "Needs an enclosure with water and 4 tufts"]
}
