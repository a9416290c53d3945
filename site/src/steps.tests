// What the page tests have in common.
import test_tabs { BrowserTab, css }

// The pixel for a place that's measured in squares from the map's top left corner.
pub fn pixel_at(tab: BrowserTab, x: F64, y: F64) -> (F64, F64) {
  scale = tab.bounding_box(css("#map")).width / 840.0
  ((24.0 + 72.0 * x) * scale, (104.0 + 72.0 * y) * scale)
}

// Puts the middle of the held piece over this place.
pub fn aim(tab: BrowserTab, x: F64, y: F64) {
  (across, down) = pixel_at(tab, x, y)
  tab.point_at(css("#map"), across, down)
}

pub fn lay(tab: BrowserTab, x: F64, y: F64) {
  aim(tab, x, y)
  tab.pointer_down()
  tab.pointer_up()
}

// Chooses the first, second or third piece in the hand, and turns it.
pub fn hold(tab: BrowserTab, place: Int, turns: Int = 0) {
  tab.click(css(".slot:nth-child({place})"))
  for _ in 0..turns { tab.click("Turn") }
}

// Whether this barrier is drawn with its middle on this place.
pub fn is_built_at(tab: BrowserTab, barrier: Str, x: F64, y: F64) -> Bool {
  (map, box) =
    (tab.bounding_box(css("#map")), tab.bounding_box(css(".built [data-barrier={barrier}]")))
  (across, down) = pixel_at(tab, x, y)
  (box.x + box.width / 2.0 - map.x - across).abs() < 8.0
    and (box.y + box.height / 2.0 - map.y - down).abs() < 8.0
}
