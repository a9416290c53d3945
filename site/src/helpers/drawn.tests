// Reads the map's paths back as squares and edges, without the geometry that drew them.
import test_tabs { BrowserTab, css }
import ../rules/creatures { Barrier }
import ../rules/grid { Corner, Edge, Square, edge_between, square_at }
import ../rules/land { Section }

// This attribute of each element that matches. They have to be siblings.
pub fn attributes(tab: BrowserTab, selector: Str, name: Str) -> List<Text> {
  wanted = tab.count(css(selector))
  var found = List<Text>(), place = 1
  while found.size < wanted {
    element = css("{selector}:nth-child({place})")
    if tab.count(element) > 0 {
      found.push(tab.attribute(element, name) else panic("it has the attribute"))
    }

    place += 1
  }

  found
}

// The squares that these paths fill, in order.
pub fn squares_filled(tab: BrowserTab, selector: Str) -> List<Square> {
  strokes(tab, selector)
    .map(stroke => square_inside(points_of(stroke).map(nearest_corner)))
    .sorted()
}

// The squares that this patch of terrain has a box on.
pub fn squares_patched(tab: BrowserTab, selector: Str) -> Set<Square> {
  corners = strokes(tab, selector).map(stroke => points_of(stroke.cut('h').0)[0])
  Set.of(corners.map(((x, y)) => square_at(x / 72, y / 72)))
}

// The edges that these paths run along.
pub fn edges_outlined(tab: BrowserTab, selector: Str) -> List<Edge> {
  strokes(tab, selector).map(stroke => {
    [from, to] = points_of(stroke).map(nearest_corner) else panic("an edge has two ends")
    edge_between(from, to) else panic("the line is along an edge")
  })
}

// The walls, ditches and doors in this group.
pub fn sections_drawn(tab: BrowserTab, group: Str) -> List<Section> {
  names = attributes(tab, "{group} .section", "data-barrier")
  transforms = attributes(tab, "{group} .section", "transform")
  List.filled_by(names.size, i => {
    (x, y) = points_of(transforms[i].replace("translate(", "").cut(')').0)[0]
    (from, to) = (nearest_corner((x - 12, y - 12)), nearest_corner((x + 12, y + 12)))
    Section {
      edge: edge_between(from, to) else panic("the section is along an edge"),
      barrier: Barrier.from_name(names[i]) else panic("it's a barrier"),
    }
  })
}

// The column and row of each square that each track goes through.
pub fn tracks(tab: BrowserTab) -> List<List<(Int, Int)>> {
  strokes(tab, ".track").map(stroke => points_of(stroke).map(((x, y)) => (x / 72, y / 72)))
}

fn strokes(tab: BrowserTab, selector: Str) -> List<Text> {
  path = attributes(tab, selector, "d").join("")
  path.split('M').list()[1..].map(stroke => stroke.replace("Z", ""))
}

// These are measured from the map's top left corner.
fn points_of(stroke: Str) -> List<(Int, Int)> {
  stroke.split('L').list().map(point => {
    numbers = point.words().list().filter_map(word => word.to_int())
    (numbers[0] - 24, numbers[1] - 104)
  })
}

fn nearest_corner(point: (Int, Int)) -> Corner {
  Corner { x: (point.0 + 36) / 72, y: (point.1 + 36) / 72 }
}

fn square_inside(corners: [Corner]) -> Square {
  (x, y) = (corners[0].x, corners[0].y)
  expect corners.map(corner => (corner.x - x, corner.y - y)) == [(0, 0), (1, 0), (1, 1), (0, 1)]
  square_at(x, y)
}
