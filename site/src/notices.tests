import json
import test_tabs { BrowserTab, css, open_blank_tab, open_tab }
import ./rules/game { Move }
import ./rules/helpers { played }
import ./rules/journal { Attempt, Journal }
import ./steps { far_journal, go_far, hold, lay }

with test_tabs

const key = "walls-with-small-doors"
const unreadable = "Your saved games couldn't be read, so you're starting afresh."
const cut_short = "Part of this game couldn't be replayed."

fn open_with_text(saved: Str) -> BrowserTab {
  tab = open_blank_tab()
  tab.store(:local, key, saved)
  tab.visit("/")
  tab
}

fn notices(tab: BrowserTab) -> List<Text> { tab.texts(css(".notice")) }

test "a save that can't be read is reported until the page next saves" {
  tab = open_with_text(`{"hillside":`)
  expect notices(tab) == [unreadable] and tab.is_visible("6 left")
  tab.press("ctrl+z")
  tab.reload()
  expect notices(tab) == [unreadable]

  tab.click("Discard")
  expect notices(tab) == []
  tab.reload()
  expect notices(tab) == [] and tab.is_visible("5 left")
}

test "a first visit has no notice" { expect notices(open_tab("/")) == [] }

test "however a save is damaged, either its game is shown or the player is told" {
  whole = json.encode(played(:first_fold, "4,2,0"))
  saved = each(
    whole,
    "",
    "null",
    "[]",
    whole[..1],
    whole[..whole.size / 2],
    whole[..whole.size - 1],
    whole + "x",
    whole.replace("first_fold", "lost_valley"),
    whole.replace("lay", "dig"),
    whole.replace(`"attempts"`, `"far":500,"attempts"`),
    whole.replace(`"turns":0`, `"turns":4`),
    whole.replace(`"x":4`, `"x":"4"`),
  )
  tab = open_with_text(saved)
  expect tab.is_visible(if saved == whole { "5 left" } else { "6 left" })
  expect notices(tab) == if saved == whole { [] } else { [unreadable] }
}

test "the notice stays if the new game couldn't be saved" {
  tab = open_with_text("rubble")
  tab.set_storage_full(true)
  tab.click("Discard")
  expect notices(tab) == [unreadable]
}

test "play goes on while the storage is full, and the next save has the move that was missed" {
  not_saved = "Your changes couldn't be saved on this device."
  tab = open_tab("/")
  tab.set_storage_full(true)
  tab.click("Discard")
  expect tab.is_visible("5 left") and tab.is_visible(not_saved)

  tab.set_storage_full(false)
  tab.click("Discard")
  expect not tab.is_visible(not_saved)
  tab.reload()
  expect tab.is_visible("4 left")
}

// First Fold has these moves, and a best score of 114.
fn open_with_moves(moves: List<Move>) -> BrowserTab {
  var journal = Journal {}
  journal.attempts["first_fold"] = Attempt { moves }
  journal.best["first_fold"] = 114
  open_with_text(json.encode(journal))
}

fn go_to(tab: BrowserTab, hillside: Str) {
  tab.click(css(".chooser"))
  tab.click(css(".hillside-{hillside}"))
}

test "a game stops before a refused move, and only its own hillside says so" {
  tab = open_with_moves([:discard(0), :discard(7), :discard(0)])
  expect tab.is_visible("5 left") and notices(tab) == [cut_short]
  go_to(tab, "vicuna_pass")
  tab.click("Discard")
  expect notices(tab) == []
  go_to(tab, "first_fold")
  expect tab.is_visible("5 left") and notices(tab) == [cut_short]
}

test "a far hillside's game stops before a refused move too, and the next one says nothing" {
  tab = open_with_text(json.encode(far_journal(242, moves: [
    :discard(0), :discard(7), :discard(0),
  ])))
  expect tab.is_visible("9 left") and notices(tab) == [cut_short]
  go_far(tab, "243")
  expect notices(tab) == []
  go_to(tab, "far_242")
  expect tab.is_visible("9 left") and notices(tab) == [cut_short]
  tab.click("Undo")
  expect tab.is_visible("10 left") and notices(tab) == [] and tab.is_disabled("Undo")
}

test "a move, an undo or a fresh start acts on the game as shown, and drops the rest for good" {
  (presses, left) = each(("Undo", 6), ("Discard", 4), ("Start over, Take it down", 6))
  tab = open_with_moves([:discard(0), :discard(7), :discard(0)])
  for press in presses.split_text(", ") { tab.click(press) }
  for _ in 0..2 {
    expect tab.is_visible("{left} left") and notices(tab) == []
    expect tab.is_disabled("Undo") == (left == 6)
    tab.reload()
  }

  tab.click("First Fold")
  expect tab.is_visible("Best: 114")
}

test "a game whose first move is refused has nothing to undo" {
  tab = open_with_moves([:discard(7), :discard(0)])
  expect tab.is_visible("6 left") and notices(tab) == [cut_short] and tab.is_disabled("Undo")
  tab.press("ctrl+z")
  expect notices(tab) == [cut_short]

  (presses, left) = each(("Discard", 5), ("Start over, Take it down", 6))
  for press in presses.split_text(", ") { tab.click(press) }
  expect tab.is_visible("{left} left") and notices(tab) == []
}

test "neither notice covers the map, the hand or the warning about water, on a desk or a phone" {
  tab = if each(true, false) { open_with_text("rubble") } else { open_with_moves([:discard(7)]) }
  for (width, height) in [(1280, 800), (360, 740)] {
    tab.resize(width, height)
    notice = tab.bounding_box(css(".notice"))
    expect notice.y + notice.height <= F64(height)
    expect not tab.bounding_boxes(css("#map, .hand, .advice")).any(box => box.overlaps(notice))
  }
}

test "a piece that's refused for water is warned of, and leaves the notice and the save alone" {
  corner = played(:first_fold, "7,4,0").attempt_on(:near(:first_fold)).moves
  tab = open_with_moves(corner + [:discard(7)])
  before = tab.stored(:local, key)
  hold(tab, 1, turns: 2)
  lay(tab, 8.5, 4.5)
  expect tab.is_visible("Not here: that would leave the herder with no route to water.")
  expect notices(tab) == [cut_short] and tab.stored(:local, key) == before
}
