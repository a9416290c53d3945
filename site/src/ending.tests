import test_tabs { css, open_tab, wait }
import ./helpers/saves { open_saved, open_with_a_pen }
import ./rules/helpers { played, snug_pen }
import ./rules/hillsides { Hillside }
import ./rules/journal { Journal }

with test_tabs

test "finishing gives the result, and leads on to the next hillside" {
  tab = open_with_a_pen()
  tab.click("Finish")
  expect tab.is_visible("You scored 102, and your best here is 102.")
  expect tab.count(css(".ending .star.earned")) == 1 and not tab.is_visible("Finish")
  tab.click("On to Vicuña Pass")
  expect tab.is_visible("10 left")
}

test "finishing can be undone" {
  tab = open_with_a_pen()
  tab.click("Finish")
  tab.click("Undo")
  expect tab.is_visible("1 left") and tab.texts(css(".total")) == ["102 points"]
}

test "the best score outlasts playing again" {
  tab = open_with_a_pen()
  tab.click("Finish")
  tab.click("Play again")
  tab.click("Take it down")
  expect tab.texts(css(".total")) == ["69 points"]
  tab.click("First Fold")
  expect tab.texts(css(".hillside small"))[..2] == ["Best: 102", "Not yet settled"]
  expect tab.count(css(".hillside .star.earned")) == 1
}

test "running out of pieces with a herd loose wins nothing" {
  tab = open_tab("/")
  expect not tab.is_visible("Finish")
  for _ in 0..6 { tab.click("Discard") }
  expect tab.is_visible("Night falls on a restless herd")
    and not tab.is_visible("On to Vicuña Pass")
}

test "a shuffled deal is new, and stays the same through a reload or starting over" {
  tab = open_tab("/")
  as_written = tab.texts(css(".slot"))
  for _ in 0..6 { tab.click("Discard") }
  tab.click("Shuffle")
  tab.click("Take it down")
  shuffled = tab.texts(css(".slot"))
  expect shuffled != as_written and tab.is_visible("6 left")
  tab.reload()
  expect tab.texts(css(".slot")) == shuffled

  tab.click("Discard")
  tab.click("Start over")
  tab.click("Take it down")
  expect tab.texts(css(".slot")) == shuffled
}

test "one click too many on Discard doesn't take down the finished hillside" {
  tab = open_saved(played(:first_fold, "{snug_pen} -"))
  tab.hover("Discard")
  for _ in 0..2 {
    tab.pointer_down()
    tab.pointer_up()
    wait(1s)
  }

  expect tab.texts(css(".ending h2")) == ["A mountain with room for everyone"]
}

test "a finished hillside stays if the player thinks better of playing again" {
  tab = open_with_a_pen()
  tab.click("Finish")
  tab.click(each("Play again", "Shuffle"))
  tab.click("Cancel")
  expect tab.is_visible("You scored 102, and your best here is 102.")
}

test "the result tells this game's score from the best, and gives a verdict by its stars" {
  journal = played(:first_fold, "{snug_pen} 9,6,0 -")
  expect open_saved(journal).is_visible("You scored 113, and your best here is 114.")

  tab = open_with_a_pen()
  tab.click("Finish")
  expect tab.texts(css(".ending h2")) == ["Every herd is home"]
}

test "The Whole Mountain leads on to 100, each far hillside to the next, and 499 to none" {
  (hillside, next) = each<(Hillside, Str?)>(
    (Hillside.near(:whole_mountain), some("Far Hillside 100")),
    (Hillside.far(199), some("Far Hillside 200")),
    (Hillside.far(499), none),
  )
  var journal = Journal {}
  journal.go_to(hillside)
  for step in hillside.way().steps { journal.play(hillside, step.move) }

  tab = open_saved(journal)
  expect tab.count(css(".ending .star.earned")) == 3
  if next is some(title) {
    tab.click("On to {title}")
    expect tab.texts(css(".chooser")) == [title] and tab.is_disabled("Undo")
  } else {
    expect not tab.has_text(css(".ending"), "On to")
  }
}

test "two stars have their own verdict, and the line says that the day is done until an Undo" {
  tab = open_saved(played(:first_fold, "{snug_pen} 6,4,1"))
  tab.click("Finish")
  expect tab.count(css(".ending .star.earned")) == 2
  expect tab.texts(css(".ending h2")) == ["Good walls, good neighbors"]
  expect tab.is_visible("You scored 110, and your best here is 114.")
  expect tab.texts(css(".advice")) == [
    "The day's work is done. Choose an animal above the map to see the rooms that you made for it.",
  ]

  tab.click("Undo")
  expect tab.texts(css(".advice")) == [
    "Lay your pieces on the map to ring the five alpacas, with a pool and five tufts of grass inside. Leave a stile for the herder, and a ditch for the vicuñas to leap.",
  ]
}
