// What each species' lens and floor plan draw, read back from the page.
import test_tabs { BrowserTab, css }
import ./helpers/drawn { attributes, edges_outlined, squares_filled, tracks }
import ./helpers/saves { open_saved }
import ./rules/creatures { Species }
import ./rules/grid { Square, square_count }
import ./rules/helpers { game_in, played, section }
import ./rules/journal { Journal }

with test_tabs

// Dry Season, where all five species live, with five pens that each have one kind of door.
fn five_pens() -> Journal {
  played(:dry_season, "2,3,2 - 4,1,0 - - 4,3,0 - - 2,3,0 - 9,1,2 4,3,1 - 8,4,1 8,4,0 9,1,0 4,1,2")
}

// A pen is marked with its door's symbol.
const five_pens_map = """
  ^ . . . . . ^ ^ . . .
  . . . . s . . . . l .
  . . . . . . ^ . . . .
  . . g . c . . . . . ^
  . . . . . . . . d . .
  . ^ . . . . . . . . .
  . ^ ^ . . . . ^ . . .
  """

fn squares_marked(is_wanted: fn(Str) -> Bool) -> List<Square> {
  marks = five_pens_map.words().list()
  List.filled_by(square_count, i => Square(i)).filter(square => is_wanted(marks[square]))
}

// No two rows are alike, so no species can be drawn with another's rooms unnoticed.
table doors_of(species: Species) -> Str {
  :alpaca   => "g"
  :vicuna   => "d"
  :viscacha => "lc"
  :fox      => "dl"
  :herder   => "sg"
}

fn is_in_range(species: Species, mark: Str) -> Bool {
  mark == "." or doors_of(species).contains(mark)
}

fn open_lens(journal: Journal, species: Species) -> BrowserTab {
  tab = open_saved(journal)
  tab.click(species.label)
  tab
}

test "a lens and a floor plan tint just the pens that their species has a door to" {
  species = each(Species.all)
  tab = open_lens(five_pens(), species)
  range = squares_marked(mark => is_in_range(species, mark))
  expect squares_filled(tab, ".room") == range
  expect squares_filled(tab, ".plan-{species.name} .floor") == range
  expect squares_filled(tab, ".shade") == squares_marked(mark => not is_in_range(species, mark))
}

test "a species' own doors have arrows, and every other barrier is outlined" {
  species = each(Species.all)
  tab = open_lens(five_pens(), species)
  built = game_in(five_pens()).highland.land.sections()
  doors = built.filter(part => doors_of(species).contains("{part.barrier.symbol}"))
  expect attributes(tab, ".door", "data-barrier") == doors.map(door => "{door.barrier.name}")
  for door in doors {
    kind = "[data-barrier={door.barrier.name}]"
    expect attributes(tab, ".door{kind}", "transform")
      == attributes(tab, ".built {kind}", "transform")
  }

  for selector in [".bounds", ".plan-{species.name} .partition"] {
    outline = edges_outlined(tab, selector)
    expect built.filter(part => not outline.has(part.edge)) == doors
  }
}

test "each kind of door has a look of its own" {
  tab = open_saved(five_pens())
  for (barrier, feature, count) in [
    ("ditch", ".trench", 1), ("low_gap", ".lintel", 1), ("creep_hole", ".arch", 2),
    ("stile", ".stile", 2), ("gate", ".gate", 1),
  ] {
    expect tab.count(css(".built {feature}")) == count
    expect tab.count(css(".built [data-barrier={barrier}] {feature}")) == count
  }
}

// Where each track starts and ends, and how many steps it has.
fn journeys(species: Species) -> List<((Int, Int), (Int, Int), Int)> {
  tracks(open_lens(five_pens(), species))
    .map(track => (track[0], track[track.size - 1], track.size - 1))
}

test "tracks lead each animal to its nearest pool, and the herder to each fold" {
  expect journeys(:alpaca) == [((2, 1), (2, 2), 1), ((7, 3), (8, 2), 2), ((5, 5), (4, 5), 1)]
  expect journeys(:vicuna) == [((9, 0), (8, 2), 3), ((0, 4), (2, 2), 4)]
  expect journeys(:viscacha) == [((5, 2), (2, 2), 3)]
  expect journeys(:fox) == [((0, 6), (2, 2), 6)]

  // The ditched pen's wall runs on to a crag, so the herder has to go round its north side.
  expect journeys(:herder) == [((8, 5), (2, 1), 12), ((8, 5), (7, 3), 5), ((8, 5), (5, 5), 9)]
}

test "the alpacas' outline is closed by a wall on the rim, and left open by a gate there" {
  tab = open_lens(played(:fox_country, "0,0,3"), :alpaca)
  outline = edges_outlined(tab, ".bounds")
  expect outline.has(section(0, 0, :west, :wall).edge)
  expect not outline.has(section(0, 0, :north, :gate).edge)
}

test "each pasture is tinted like its own herd's tassel" {
  plan = "7,2,1 2,3,2 7,3,1 6,1,0,f 2,2,0 8,1,2,f 1,2,1,f - 1,2,3,f 4,2,3,f 7,3,3,f 6,2,3,f"
  tab = open_lens(played(:fox_country, plan), :alpaca)

  // The blue herd's pasture begins a row higher than the red herd's, so it's drawn first.
  blue_then_red: List<Text> = ["fill: rgb(47, 98, 192);", "fill: rgb(200, 50, 79);"]
  expect attributes(tab, ".room", "style") == blue_then_red
  expect attributes(tab, ".plan-alpaca .floor", "style") == blue_then_red
}

test "the tint shows that the held piece would part the vicuñas, in two colors" {
  tab = open_lens(played(:vicuna_pass, ""), :vicuna)
  expect tab.count(css(".room")) == 1
  for key in ["r", "up", "left", "left"] { tab.press_in(css("#map"), key) }
  colors = attributes(tab, ".room", "style")
  expect colors.size == 2 and colors[0] != colors[1]
}
