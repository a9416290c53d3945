// Measures the map as the browser lays it out. These numbers are the tests' own, and don't come
// from art/geometry.stet, so that a slip there is noticed.
import test_tabs { BoundingBox, BrowserTab, css }

// The picture's coordinates for a place that's measured in squares from the map's top left corner.
pub fn in_picture(x: F64, y: F64) -> (F64, F64) { (24.0 + 72.0 * x, 104.0 + 72.0 * y) }

// Whether this barrier is drawn with its middle on this place.
pub fn is_built_at(tab: BrowserTab, barrier: Str, x: F64, y: F64) -> Bool {
  map = tab.bounding_box(css("#map"))
  box = tab.bounding_box(css(".built [data-barrier={barrier}]"))
  scale = 840.0 / map.width
  (across, down) = in_picture(x, y)
  off_across = (box.x + box.width / 2.0 - map.x) * scale - across
  off_down = (box.y + box.height / 2.0 - map.y) * scale - down
  off_across.abs() < 8.0 and off_down.abs() < 8.0
}

// The column and row under the middle of each of these drawings.
pub fn places_of(tab: BrowserTab, selector: Str) -> List<(F64, F64)> {
  map = tab.bounding_box(css("#map"))
  scale = 840.0 / map.width
  tab.bounding_boxes(css("#map {selector}")).map(
    box => (
      (((box.x + box.width / 2.0 - map.x) * scale - 24.0) / 72.0).floor(),
      (((box.y + box.height / 2.0 - map.y) * scale - 104.0) / 72.0).floor(),
    )
  )
}

// A box leaves out its drawing's outline, so each opening is given room for that.
pub fn expect_flags_clear_of_openings(tab: BrowserTab, map: Str) {
  scale = tab.bounding_box(css(map)).width / 840.0
  flags = tab.bounding_boxes(css("{map} :is(.cloth, .pole)"))
  for (selector, outline) in [(".timber", 3.1), (".bank", 8.5), (":is(.arch, .lintel)", 0.7)] {
    if tab.count(css("{map} {selector}")) == 0 { continue }
    room = outline * scale
    for box in tab.bounding_boxes(css("{map} {selector}")) {
      opening = BoundingBox {
        x: box.x - room,
        y: box.y - room,
        width: box.width + 2.0 * room,
        height: box.height + 2.0 * room,
      }

      expect not flags.any(flag => flag.overlaps(opening))
    }
  }
}
