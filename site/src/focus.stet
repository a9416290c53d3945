// Where the focus goes after a move. A button that ends the game or carries on goes off the page
// when it's pressed, and would leave the focus on nothing. Any other move leaves it alone.
import browser
import ./play

// The elements that can be sent the focus. Their views take their ids from here.
pub table Target | id: Literal {
  map            | "map"
  result         | "result"
}

pub fn after_discard_or_finish() {
  if play.game.is_over() { send_to(:result) }
}

// On a phone, scrolling to the map could hide the result.
pub fn after_lay_it_here() {
  if play.game.is_over() { send_to(:map, may_scroll: false) }
}

pub fn after_carrying_on() { send_to(:map) }

// Window.focus waits until its target is drawn, but it always scrolls there. So a target that
// mustn't be scrolled to has to be on the page already.
fn send_to(target: Target, may_scroll: Bool = true) {
  if may_scroll {
    Window.focus(target.id)
  } else if document.get_element_by_id(target.id) is some(element) {
    element.focus(prevent_scroll: true)
  }
}
