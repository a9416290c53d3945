// Starting a hillside over, whichever button asks for it.
import widgets/dialog
import ./play

pub action ask_to_start_over(with_shuffle: Bool = false) {
  skip if running

  // Another tab may open a different hillside while the question waits.
  place = play.hillside
  question = "{if with_shuffle { "Shuffle and start" } else { "Start" }} {place.title} over?"
  detail = "Everything you've built on it will be taken down. Your best score stays."
  if await dialog.confirm(question, detail: detail, accept: "Take it down", is_destructive: true) {
    if with_shuffle { play.shuffle(place) } else { play.start_over(place) }
  }
}
