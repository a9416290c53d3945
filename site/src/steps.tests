// What the page tests have in common.
import json
import test_tabs { BoundingBox, BrowserTab, css, open_blank_tab }
import ./helpers/saves { overwrite_save }
import ./rules/journal { Journal }

pub fn open_touch_screen(width: Int, height: Int, saved: Journal? = none) -> BrowserTab {
  tab = open_blank_tab()
  if saved is some(journal) { overwrite_save(tab, json.encode(journal)) }
  tab.add_touch_screen()
  tab.resize(width, height)
  tab.visit("/")
  tab
}

pub fn go_far(tab: BrowserTab, typed: Str) {
  tab.click(css(".chooser"))
  tab.type("Far hillside number", typed)
  tab.click("Go")
}

// The picture's coordinates for a place that's measured in squares from the map's top left corner.
pub fn in_picture(x: F64, y: F64) -> (F64, F64) { (24.0 + 72.0 * x, 104.0 + 72.0 * y) }

// Puts the middle of the held piece over this place.
pub fn aim(tab: BrowserTab, x: F64, y: F64) {
  (across, down) = in_picture(x, y)
  tab.point_at(css("#map"), across, down)
}

pub fn lay(tab: BrowserTab, x: F64, y: F64) {
  aim(tab, x, y)
  tab.pointer_down()
  tab.pointer_up()
}

// Lets a key that's down repeat several times, while the mouse creeps over open ground from here.
pub fn repeat_while_aiming(tab: BrowserTab, key: Str, x: F64, y: F64) {
  for step in 0..4 {
    if tab.count(css("dialog")) == 0 { aim(tab, x + F64(step) / 40.0, y) }
    tab.key_repeat(key)
  }
}

// Chooses the first, second or third piece in the hand, and turns it.
pub fn hold(tab: BrowserTab, place: Int, turns: Int = 0) {
  tab.click(css(".slot:nth-child({place})"))
  for _ in 0..turns { tab.click("Turn") }
}

// Whether this barrier is drawn with its middle on this place.
pub fn is_built_at(tab: BrowserTab, barrier: Str, x: F64, y: F64) -> Bool {
  map = tab.bounding_box(css("#map"))
  box = tab.bounding_box(css(".built [data-barrier={barrier}]"))
  scale = 840.0 / map.width
  (across, down) = in_picture(x, y)
  off_across = (box.x + box.width / 2.0 - map.x) * scale - across
  off_down = (box.y + box.height / 2.0 - map.y) * scale - down
  off_across.abs() < 8.0 and off_down.abs() < 8.0
}

// A box leaves out its drawing's outline, so each opening is given room for that.
pub fn expect_flags_clear_of_openings(tab: BrowserTab, map: Str) {
  scale = tab.bounding_box(css(map)).width / 840.0
  flags = tab.bounding_boxes(css("{map} :is(.cloth, .pole)"))
  for (selector, outline) in [(".timber", 3.1), (".bank", 8.5), (":is(.arch, .lintel)", 0.7)] {
    if tab.count(css("{map} {selector}")) == 0 { continue }
    room = outline * scale
    for box in tab.bounding_boxes(css("{map} {selector}")) {
      opening = BoundingBox {
        x: box.x - room,
        y: box.y - room,
        width: box.width + 2.0 * room,
        height: box.height + 2.0 * room,
      }

      expect not flags.any(flag => flag.overlaps(opening))
    }
  }
}

// On First Fold, this builds all but the top left corner of a pen two squares wide and three high,
// and picks up the piece that closes it at (4.5, 2.5). The pen has six tufts for five alpacas.
pub fn build_most_of_a_pen(tab: BrowserTab) {
  hold(tab, 3, turns: 1)
  lay(tab, 6.0, 3.5)
  hold(tab, 1, turns: 2)
  lay(tab, 5.0, 4.5)
  hold(tab, 1)
  lay(tab, 5.0, 2.0)
  hold(tab, 2)
  lay(tab, 3.5, 3.5)
  hold(tab, 1, turns: 3)
}
