// Starting a hillside over, whichever button asks for it.
import widgets/dialog
import ./play

pub action ask_to_start_over(with_shuffle: Bool = false) {
  skip if running

  question = "{if with_shuffle { "Shuffle and start" } else { "Start" }} this hillside over?"
  detail = "Everything you've built here will be taken down. Your best score stays."
  if await dialog.confirm(question, detail: detail, accept: "Take it down", is_destructive: true) {
    if with_shuffle { play.shuffle() } else { play.start_over() }
  }
}
