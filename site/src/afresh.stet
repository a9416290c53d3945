// Starting a hillside over, whichever button asks for it.
import widgets/dialog
import ./play

// The order that the pieces are to come in.
pub table Order | verb: Str {
  same          | "Start"
  shuffled      | "Shuffle and start"
  as_written    | "Unshuffle and start"
}

pub action ask_to_start_over(order: Order = :same) {
  skip if running

  // Another tab may open a different hillside while the question waits.
  place = play.hillside
  if await confirm_taking_down("{order.verb} {place.title()} over?") {
    match order {
      :same => play.start_over(place)
      :shuffled => play.shuffle(place)
      :as_written => play.unshuffle(place)
    }
  }
}

pub fn confirm_taking_down(question: Str) -> Bool {
  detail = "Everything you've built on it will be taken down. Your best score stays."
  await dialog.confirm(question, detail: detail, accept: "Take it down", is_destructive: true)
}
