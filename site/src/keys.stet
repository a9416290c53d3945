// Playing by keyboard.
import widgets/shortcuts { Command, Listener }
import ./held
import ./lenses
import ./play
import ./walkthrough

pub type Action = next_piece | turn | flip | next_lens | undo

pub live commands = [
  Command { id: Action.next_piece, label: "Hold the next piece", keys: "n" },
  Command { id: Action.turn, label: "Turn it", keys: "r" },
  Command { id: Action.flip, label: "Flip it", keys: "f" },
  Command { id: Action.next_lens, label: "See as the next animal", keys: "v" },
  Command { id: Action.undo, label: "Undo", keys: "mod+z" },
]

var listener = Listener()

// These keys work anywhere on the page.
pub fn press(event: KeyEvent) {
  // A dialog keeps its keys to itself, but only while the focus is inside it.
  if walkthrough.is_open { return }

  pressed = @listener.press(event, @commands) else return
  match pressed {
    :next_piece => held.choose_next()
    :turn => held.turn()
    :flip => held.flip()
    :next_lens => lenses.choose_next()
    :undo => play.undo()
  }
}

// These work only while the map has the focus, since buttons and tabs have their own uses for them.
pub fn press_on_map(event: KeyEvent) {
  match event.key {
    "ArrowUp" => held.nudge(:north)
    "ArrowRight" => held.nudge(:east)
    "ArrowDown" => held.nudge(:south)
    "ArrowLeft" => held.nudge(:west)
    // Only a fresh press lays a piece. A key that repeats here may even have gone down on a button.
    "Enter" | " " => if not event.repeat { held.lay() }
    "Escape" => held.withdraw()
    else => return
  }

  event.prevent_default()
}
