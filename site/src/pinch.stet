// A pinch zooms the page, and neither moves nor lays the piece. It begins as one finger, which
// aims, so the piece is put back when a second lands.
import browser
import ./held { Grip }
import ./play

// A touch begins when a finger lands with no other down. It's remembered until the next begins,
// since Windows asks for a menu only after a two-finger tap has ended.
data Touch { grip_before: Grip = Grip {}, had_second_finger: Bool = false }

var latest_touch = Touch {}

// Either finger may land beside the map, so this hears them all, before the map does.
pub fn watch() {
  window.on_pointerdown(
    pointer => if pointer.pointer_type == "touch" { land_finger(pointer.is_primary) },
    capture: true,
  )
}

fn land_finger(is_first: Bool) {
  if is_first {
    @latest_touch = Touch { grip_before: held.grip }
  } else {
    @latest_touch.had_second_finger = true
    held.put_back(@latest_touch.grip_before)
  }
}

// The map ignores such an event.
pub fn is_source_of(event: PointerEvent) -> Bool { event.touch and @latest_touch.had_second_finger }

// A grip from before the game changed may be of another piece, so it's never put back.
task forget_grip {
  restart on play.game

  @latest_touch.grip_before = Grip {}
}
