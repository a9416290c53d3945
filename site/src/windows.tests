// How the page fits windows and screens of each size. test/windows.py tries many more sizes.
import test_tabs { BrowserTab, css, open_tab }
import ./helpers/gestures { aim, hold, lay, open_touch_screen }
import ./helpers/saves { open_saved }
import ./rules/helpers { played }
import ./rules/near { Near }

with test_tabs

test "the busiest hillside fits a phone" {
  tab = open_saved(played(:whole_mountain, ""))
  tab.resize(360, 740)
  expect not tab.overflows_horizontally(css("html"))
}

test "the whole map fits a phone that's held sideways" {
  expect open_touch_screen(844, 390).bounding_box(css("#map")).height <= 390.0
}

// A finger on the map aims the piece, so it takes some other part of the page to scroll by.
test "the map never fills a touch screen, and is still large enough to aim on" {
  tab = open_touch_screen(390, 844)
  finger = 44.0
  for (short, long) in [(320, 568), (360, 740), (390, 844), (430, 932), (600, 880), (768, 1024)] {
    for (width, height) in [(short, long), (long, short)] {
      tab.resize(width, height)
      map = tab.bounding_box(css("#map"))
      expect map.height + finger <= F64(height) and map.x + map.width <= F64(width)
      expect map.width >= 300.0
    }
  }
}

const needed_to_aim = "#map, .advice, .slot, .tools button"

fn expect_all_in_sight(tab: BrowserTab, width: Int, height: Int) {
  boxes = tab.bounding_boxes(css(needed_to_aim))
  expect boxes.size == 8 and not tab.overflows_horizontally(css("html"))
  for i, box in boxes {
    expect box.x >= 0.0 and box.x + box.width <= F64(width)
    expect box.y >= 0.0 and box.y + box.height <= F64(height)
    expect not boxes[..i].any(other => other.overlaps(box))
  }
}

test "a short window shows the map, its line and the hand together, even as it warns of water" {
  set_time_limit(120s)
  (hillside, x, y) = each((Near.first_fold, 8.5, 4.5), (Near.whole_mountain, 5.0, 6.5))
  tab = open_saved(played(hillside, ""))
  if hillside == :first_fold {
    lay(tab, 8.0, 4.5)
    hold(tab, 1, turns: 2)
  }

  for (width, height) in [(800, 500), (853, 533), (896, 560), (896, 750), (1280, 560)] {
    tab.resize(width, height)
    tab.hover(css("h1"))
    top = tab.bounding_boxes(css(needed_to_aim)).map(box => box.y).min() else panic("they show")
    tab.scroll_by(css("h1"), 0.0, top.floor())
    expect_all_in_sight(tab, width, height)

    map = tab.bounding_box(css("#map"))
    aim(tab, x, y)
    expect tab.has_text(css(".advice"), "no route to water")
    expect tab.bounding_box(css("#map")) == map
    expect_all_in_sight(tab, width, height)
  }
}

test "the layout for short windows leaves a desk's and a phone's alone" {
  desk = open_tab("/")
  (map, hand) = (desk.bounding_box(css("#map")), desk.bounding_box(css(".hand")))
  expect map.width.round() == 808.0 and hand.width == 352.0 and hand.y < map.y

  phone = open_touch_screen(390, 800)
  for (width, height) in [(390, 800), (844, 390)] {
    phone.resize(width, height)
    expect phone.bounding_box(css(".hand")).y > phone.bounding_box(css(".advice")).y
  }
}
