// What a player does with a mouse, a finger or a key. Places are in squares, as for `in_picture`.
import json
import test_tabs { BrowserTab, css, open_blank_tab }
import ../rules/hillsides { Hillside }
import ../rules/journal { Journal }
import ./measures { in_picture }
import ./saves { overwrite_save }

// Clicks its card in the chooser. A far hillside has one only once it's been played.
pub fn choose_hillside(tab: BrowserTab, hillside: Hillside) {
  tab.click(css(".chooser"))
  tab.click(css(".hillside-{hillside.name()}"))
}

pub fn go_far(tab: BrowserTab, typed: Str) {
  tab.click(css(".chooser"))
  tab.type("Far hillside number", typed)
  tab.click("Go")
}

// Chooses the first, second or third piece in the hand, and turns it.
pub fn hold(tab: BrowserTab, place: Int, turns: Int = 0) {
  tab.click(css(".slot:nth-child({place})"))
  for _ in 0..turns { tab.click("Turn") }
}

// Puts the middle of the held piece over this place.
pub fn aim(tab: BrowserTab, x: F64, y: F64) {
  (across, down) = in_picture(x, y)
  tab.point_at(css("#map"), across, down)
}

pub fn lay(tab: BrowserTab, x: F64, y: F64) {
  aim(tab, x, y)
  tab.pointer_down()
  tab.pointer_up()
}

// On First Fold, this builds all but the top left corner of a pen two squares wide and three high,
// and picks up the piece that closes it at (4.5, 2.5). The pen has six tufts for five alpacas.
pub fn build_most_of_a_pen(tab: BrowserTab) {
  hold(tab, 3, turns: 1)
  lay(tab, 6.0, 3.5)
  hold(tab, 1, turns: 2)
  lay(tab, 5.0, 4.5)
  hold(tab, 1)
  lay(tab, 5.0, 2.0)
  hold(tab, 2)
  lay(tab, 3.5, 3.5)
  hold(tab, 1, turns: 3)
}

pub fn open_touch_screen(width: Int, height: Int, saved: Journal? = none) -> BrowserTab {
  tab = open_blank_tab()
  if saved is some(journal) { overwrite_save(tab, json.encode(journal)) }
  tab.add_touch_screen()
  tab.resize(width, height)
  tab.visit("/")
  tab
}

// Lands a finger on the map, and leaves it down.
pub fn touch(tab: BrowserTab, x: F64, y: F64, finger: Int = 1) {
  (across, down) = in_picture(x, y)
  tab.finger_down(css("#map"), across, down, finger: finger)
}

pub fn slide(tab: BrowserTab, x: F64, y: F64, finger: Int = 1) {
  (across, down) = in_picture(x, y)
  tab.finger_move(css("#map"), across, down, finger: finger)
}

pub fn aim_by_touch(tab: BrowserTab, x: F64, y: F64) {
  touch(tab, x, y)
  tab.finger_up()
}

pub fn hold_key(tab: BrowserTab, key: Str, repeats: Int = 4) {
  tab.key_down(key)
  for _ in 0..repeats { tab.key_repeat(key) }
  tab.key_up(key)
}

// As the key repeats, the mouse creeps over open ground from here.
pub fn hold_key_while_aiming(tab: BrowserTab, key: Str, x: F64, y: F64) {
  tab.key_down(key)
  for step in 0..4 {
    if tab.count(css("dialog")) == 0 { aim(tab, x + F64(step) / 40.0, y) }
    tab.key_repeat(key)
  }

  tab.key_up(key)
}
