import test_tabs { css, open_tab }
import ./helpers/gestures { aim, aim_by_touch, hold, lay, open_touch_screen, slide, touch }
import ./helpers/measures { in_picture, is_built_at }
import ./rules/helpers { played }

with test_tabs

test "a click lays the held piece there, and the next is dealt into its place" {
  tab = open_tab("/")
  expect tab.texts(css(".slot")) == ["Stone wall", "Wall and stile", "Stone wall"]
  hold(tab, 2)
  lay(tab, 6.5, 2.5)
  expect is_built_at(tab, "wall", 6.5, 2.0) and is_built_at(tab, "stile", 7.0, 2.5)
  expect tab.texts(css(".slot")) == ["Stone wall", "Ditch", "Stone wall"]
  expect tab.is_visible("5 left") and tab.count(css(".pile li")) == 2
}

test "a piece is laid as it was turned and flipped" {
  tab = open_tab("/")
  hold(tab, 2)
  tab.right_click(css("#map"))
  tab.click("Flip")
  lay(tab, 6.5, 2.5)
  expect is_built_at(tab, "wall", 6.0, 2.5) and is_built_at(tab, "stile", 6.5, 3.0)
}

test "a piece that's aimed past the rim stays on the map" {
  tab = open_tab("/")
  hold(tab, 2)
  lay(tab, 11.2, -0.8)
  expect is_built_at(tab, "stile", 11.0, 0.5)
}

test "a double click lays one piece" {
  tab = open_tab("/")
  aim(tab, 6.0, 2.5)
  tab.double_click(css("#map"))
  expect tab.is_visible("5 left")
}

test "the piece leaves the map with the pointer" {
  tab = open_tab("/")
  aim(tab, 6.0, 2.5)
  expect tab.count(css(".held .section")) == 3
  tab.hover("Turn")
  expect tab.count(css("#map .section")) == 0
}

test "a discarded piece builds nothing" {
  tab = open_tab("/")
  tab.click("Discard")
  expect tab.texts(css(".slot")) == ["Ditch", "Wall and stile", "Stone wall"]
  expect tab.count(css("#map .section")) == 0
}

test "a finger drags the piece into place, and a button lays it" {
  tab = open_tab("/")
  tab.resize(390, 800)
  hold(tab, 2)
  touch(tab, 2.5, 5.5)
  slide(tab, 6.5, 2.5)
  tab.finger_up()
  expect tab.count(css(".held .section")) == 2 and tab.is_visible("6 left")

  tab.tap("Lay it here")
  expect is_built_at(tab, "stile", 7.0, 2.5) and tab.is_disabled("Lay it here")

  tab.tap(css("#map"))
  expect tab.is_visible("5 left") and not tab.is_disabled("Lay it here")
}

// A test's browser has no pen, so its events are written out.
test "a pen that's lifted leaves the piece where it was put" {
  pressed = PointerEvent { x: 384.0, y: 284.0, width: 840.0, pen: true, pressure: 0.4 }
  expect aim_of(pressed) == Aim { x: 5.0, y: 2.5 }
  expect aim_of(PointerEvent { ..pressed, x: 830.0, pressure: 0.0 }) is none
}

table Pointer                | is_finger: Bool | is_pen: Bool | pressure: F64 | moves_the_piece: Bool {
  hovering_mouse             | false           | false        | 0.0           | true
  pressed_mouse              | false           | false        | 0.5           | true
  finger                     | true            | false        | 0.5           | true
  finger_of_unknown_pressure | true            | false        | 0.0           | true
  lightly_pressed_pen        | false           | true         | 0.01          | true
  hovering_pen               | false           | true         | 0.0           | false
}

test "only a mouse, or what touches the map, moves the piece, on a map of any size" {
  (pointer, scale) = (each(Pointer.all), each(0.5, 1.0, 2.0))
  (x, y) = each((0.0, 0.0), (6.5, 2.5), (11.0, 7.0))
  (across, down) = in_picture(x, y)
  event = PointerEvent {
    x: across * scale,
    y: down * scale,
    width: 840.0 * scale,
    touch: pointer.is_finger,
    pen: pointer.is_pen,
    pressure: pointer.pressure,
  }

  expect aim_of(event) == if pointer.moves_the_piece { some(Aim { x, y }) } else { none }
}

test "Lay it here is disabled while a finger has the piece where it would be refused" {
  tab = open_touch_screen(390, 800, saved: played(:first_fold, "7,4,0"))
  for _ in 0..2 { tab.tap("Turn") }
  aim_by_touch(tab, 8.5, 4.5)
  expect tab.texts(css(".advice"))
    == ["Not here: that would leave the herder with no route to water."]
  expect tab.is_disabled("Lay it here")

  aim_by_touch(tab, 2.5, 4.5)
  expect tab.is_enabled("Lay it here") and tab.is_visible("5 left")
}
