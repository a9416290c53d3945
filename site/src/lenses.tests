import test_tabs { BrowserTab, css, open_tab }
import ./art/geometry { area_of }
import ./helpers/gestures { aim, build_most_of_a_pen, choose_hillside, hold, lay }
import ./rules/grid { square_at }

with test_tabs

fn path_of(tab: BrowserTab, selector: Str) -> Text {
  tab.attribute(css(selector), "d") else panic("it's a path")
}

// An area's path has one closed outline for each square.
fn squares_in(tab: BrowserTab, selector: Str) -> Int {
  path_of(tab, selector).bytes.count(byte => byte == 'Z')
}

test "one pen is a room to the alpacas, a hole to the vicuñas and no bar to the herder" {
  tab = open_tab("/")
  build_most_of_a_pen(tab)
  lay(tab, 4.5, 2.5)
  pen = area_of([(4, 2), (5, 2), (4, 3), (5, 3), (4, 4), (5, 4)].map(((x, y)) => square_at(x, y)))
  expect tab.count(css(".room")) == 0

  tab.click("Alpaca")
  expect path_of(tab, ".room") == pen and squares_in(tab, ".shut") == 63

  tab.click("Vicuña")
  expect squares_in(tab, ".room") == 63 and path_of(tab, ".shut") == pen

  // The nearer pool is in the pen, so their track goes to the far one.
  expect path_of(tab, ".track").starts_with("M204 212")
    and path_of(tab, ".track").ends_with("L708 212")
  expect tab.count(css(".door")) == 0

  tab.click("Herder")
  expect squares_in(tab, ".room") == 69 and tab.count(css(".shut")) == 0
  expect tab.attribute(css(".door"), "data-barrier") == "stile"
}

test "the herder's track runs from the hut to the fold, by way of the stile" {
  tab = open_tab("/")
  build_most_of_a_pen(tab)
  lay(tab, 4.5, 2.5)
  tab.click("Herder")
  track = path_of(tab, ".track")
  expect track.starts_with("M636 428") and track.ends_with("L276 356L348 356")
  expect track.bytes.count(byte => byte == 'L') == 9
}

test "the floor plans show what the held piece would do, until it's taken away" {
  tab = open_tab("/")
  build_most_of_a_pen(tab)
  aim(tab, 4.5, 2.5)
  expect squares_in(tab, ".plan-vicuna .floor") == 63
    and squares_in(tab, ".plan-herder .floor") == 69
  tab.hover("Turn")
  expect squares_in(tab, ".plan-vicuna .floor") == 69
}

test "only those who live on the hillside have a lens" {
  expect open_tab("/").texts(css("[role=tab]")) == ["Landscape", "Alpaca", "Vicuña", "Herder"]
}

test "a stile that leads nowhere isn't marked as a door" {
  tab = open_tab("/")
  tab.click("Herder")
  expect tab.has_text(css(".advice"), "everywhere the herder can go")
  hold(tab, 2)
  aim(tab, 9.5, 3.5)
  expect tab.count(css(".door")) == 1
  aim(tab, 10.5, 3.5)
  expect tab.count(css(".door")) == 0
}

test "a loose herd's range is outlined at the crags, and left open at the rim" {
  tab = open_tab("/")
  tab.click("Alpaca")
  expect path_of(tab, ".bounds").bytes.count(byte => byte == 'M') == 4 + 4 + 2 + 3
}

test "the fox's lens is put away on a hillside with no fox" {
  tab = open_tab("/")
  choose_hillside(tab, :near(:fox_country))
  tab.click("Fox")
  expect tab.count(css(".room")) == 1
  choose_hillside(tab, :near(:first_fold))
  expect tab.texts(css("[aria-selected=true]")) == ["Landscape"] and tab.count(css(".shut")) == 0
}
