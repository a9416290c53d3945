// Opening the page with a save, and reading back what it has saved.
import json
import test_tabs { BrowserTab, open_blank_tab }
import ../rules/game { Move }
import ../rules/grid { Corner }
import ../rules/hillsides { Hillside }
import ../rules/journal { Attempt, Journal }
import ../rules/pieces { Placement, Pose, Turns }

// Players' games are under this key, so the tests don't take it from the page's code.
const key = "walls-with-small-doors"

// A journal that's open at this hillside. Unlike `played`, this doesn't ask the rules about the
// moves, and records no best score.
pub fn journal_with(hillside: Hillside, moves: List<Move> = [], seed: u32? = none) -> Journal {
  var journal = Journal {}
  journal.go_to(hillside)
  journal.attempts[hillside.name()] = Attempt { seed, moves }
  journal
}

pub fn open_saved(journal: Journal) -> BrowserTab { open_with_text(json.encode(journal)) }

// This is for a save that's damaged.
pub fn open_with_text(saved: Str) -> BrowserTab {
  tab = open_blank_tab()
  overwrite_save(tab, saved)
  tab.visit("/")
  tab
}

// Saves as another tab would. A tab that's frozen doesn't hear of it.
pub fn overwrite_save(tab: BrowserTab, saved: Str, is_heard: Bool = true) {
  tab.store(:local, key, saved, is_heard: is_heard)
}

pub fn saved_text(tab: BrowserTab) -> Text? { tab.stored(:local, key) }

pub fn saved_journal(tab: BrowserTab) -> Journal {
  json.decode<Journal>(saved_text(tab) else return Journal {})
}

// What's saved of First Fold: how many moves, and its best score.
pub fn first_folds_save(tab: BrowserTab) -> (Int, Int?) {
  journal = saved_journal(tab)
  (journal.attempt_on(:near(:first_fold)).moves.size, journal.best_on(:near(:first_fold)))
}

// First Fold, with the pen of 102 points that `build_most_of_a_pen` begins by hand.
pub fn open_with_a_pen() -> BrowserTab {
  var journal = Journal {}
  for (slot, x, y, turns) in [
    (2, 6, 2, 1), (0, 4, 4, 2), (0, 4, 2, 0), (1, 3, 3, 0), (0, 4, 2, 3),
  ] {
    journal.play(
      :near(:first_fold),
      :lay(slot, Placement { top_left: Corner { x, y }, pose: Pose { turns: Turns(turns) } }),
    )
  }

  open_saved(journal)
}
