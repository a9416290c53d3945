import test_tabs { css, open_tab }
import ./helpers/drawn { attributes }
import ./helpers/gestures { aim, build_most_of_a_pen, hold, lay }
import ./helpers/saves { journal_with, open_saved }
import ./rules/creatures { Barrier }
import ./rules/far { FarNumber }
import ./rules/helpers { game_in, played, ring, section, snug_pen }
import ./rules/land { Section }

with test_tabs

test "a piece that would cut the herder off from water is refused, but a stile there isn't" {
  tab = open_tab("/")
  lay(tab, 8.0, 4.5)
  hold(tab, 1, turns: 2)
  lay(tab, 8.5, 4.5)
  expect tab.texts(css(".advice"))
    == ["Not here: that would leave the herder with no route to water."]
  expect tab.count(css(".thirst")) == 1 and tab.count(css(".held.refused")) == 1
  expect tab.is_visible("5 left") and tab.count(css(".built .section")) == 3

  hold(tab, 2, turns: 2)
  lay(tab, 8.5, 4.5)
  expect tab.is_visible("4 left") and tab.count(css(".thirst")) == 0
}

test "a refusal names each species that would be cut off, and marks just those families" {
  tab = open_saved(played(:dry_season, ""))
  hold(tab, 3)
  aim(tab, 0.5, 4.5)
  expect tab.texts(css(".advice"))
    == ["Not here: that would leave the vicuñas and the fox with no route to water."]

  // They live in the first column, and the other vicuñas in the tenth.
  expect attributes(tab, ".thirst", "transform") == ["translate(74 382)", "translate(74 526)"]
}

test "the forecast is what laying the piece then does" {
  tab = open_tab("/")
  build_most_of_a_pen(tab)
  aim(tab, 4.5, 2.5)
  expect tab.texts(css(".advice")) == ["Red herd would settle. You'd gain 33 points."]
  expect tab.count(css(".tone-good")) == 1
  expect tab.texts(css(".total")) == ["69 points"]
  lay(tab, 4.5, 2.5)
  expect tab.texts(css(".total")) == ["102 points"]
}

test "the forecast warns of a pen with too little grass" {
  tab = open_tab("/")
  hold(tab, 1, turns: 1)
  lay(tab, 4.5, 4.0)
  hold(tab, 3, turns: 1)
  lay(tab, 4.0, 4.5)
  hold(tab, 2)
  aim(tab, 4.5, 3.5)
  expect tab.texts(css(".advice")) == ["Red herd would have too little grass. You'd lose 2 points."]
  lay(tab, 4.5, 3.5)
  expect tab.texts(css(".herd-red .reason")) == ["Too little grass: 2 tufts for 5 alpacas"]
}

test "the forecast warns of a wall across the pass" {
  tab = open_saved(played(:vicuna_pass, ""))
  hold(tab, 1, turns: 1)
  aim(tab, 4.0, 3.5)

  // A range of 60 squares would become one of 24.
  expect tab.texts(css(".advice")) == ["The vicuñas would be parted. You'd lose 36 points."]
  expect tab.count(css(".tone-bad")) == 1
}

test "the forecast names both wild species that a piece would part, and laying it parts them" {
  tab = open_saved(played(:viscacha_rocks, "- 2,1,0"))
  tab.click("Wall and stile")
  tab.click("Turn")
  aim(tab, 3.0, 3.0)
  expect tab.texts(css(".advice"))
    == ["The vicuñas would be parted. The viscachas would be parted. You'd lose 70 points."]

  lay(tab, 3.0, 3.0)
  expect tab.texts(css(".total")) == ["30 points"]
  for (row, points) in [(".wild-vicuna", "20"), (".wild-viscacha", "10")] {
    expect tab.texts(css("{row} .reason")) == ["Parted: the smaller range is 20 squares"]
    expect tab.texts(css("{row} .points")) == [points]
  }
}

test "the forecast names the herd that would settle, and only that herd then does" {
  tab = open_saved(played(:fox_country, "7,2,1 - 7,3,1 6,1,0,f - 8,1,2,f - - - - 7,3,3,f"))
  hold(tab, 1, turns: 2)
  aim(tab, 6.5, 2.5)
  expect tab.texts(css(".advice")) == ["Blue herd would settle. You'd gain 65 points."]

  lay(tab, 6.5, 2.5)
  expect tab.texts(css(".points"))[..2] == ["0", "65"]
  expect tab.texts(css("#map .herd.settled .flag")) == ["7"]
  expect tab.attribute(css("#map .herd.settled"), "style")
    == tab.attribute(css(".herd-blue"), "style")
  expect tab.count(css(".star.earned")) == 0
}

test "the forecast warns of a gate that would let a herd out" {
  tab = open_saved(played(:dry_season, "2,1,1 2,2,1 2,1,3 - - - - -"))
  tab.click("Wall and gate")
  aim(tab, 2.5, 1.5)
  expect tab.texts(css(".advice")) == ["Red herd would get loose."]
}

test "a wall that shuts grazing alpacas off from their fold is announced, and accepted" {
  tab = open_saved(played(:first_fold, snug_pen))
  story = tab.texts(css(".advice"))
  aim(tab, 2.0, 5.0)
  expect tab.count(css(".held .section")) == 2 and tab.texts(css(".advice")) == story

  aim(tab, 5.0, 3.0)
  expect tab.texts(css(".advice")) == [
    "Red herd would be called in first. Red herd would have too little grass. You'd lose 47 points.",
  ]
  expect tab.count(css(".tone-bad")) == 1
  lay(tab, 5.0, 3.0)
  expect tab.texts(css(".total")) == ["67 points"]
}

test "a herd can be called in for a piece that gains points" {
  tab = open_tab("/")
  build_most_of_a_pen(tab)
  lay(tab, 4.5, 2.5)
  hold(tab, 1, turns: 2)
  aim(tab, 5.5, 2.5)
  expect tab.texts(css(".advice.tone-good"))
    == ["Red herd would be called in first. You'd gain 2 points."]
  lay(tab, 5.5, 2.5)
  expect tab.texts(css(".total")) == ["104 points"] and tab.count(css("#map .herd.settled")) == 1
}

// With both ends of Vicuña Pass walled, two herds share 13 tufts. The red one grazes (5, 1), (6,
// 1), (4, 2) and (5, 2), and the blue one (6, 3), (7, 3), (5, 4) and (6, 4).
fn preview_in_the_pass(sections: [Section]) -> Remark? {
  pass = game_in(played(:vicuna_pass, "4,2,1 - - - - - - 8,2,1")).highland
  preview(pass.land, score_of(pass), pass.with_sections(sections))
}

test "each herd that would be called in is named, in the scoreboard's order" {
  divide = List.filled_by(5, i => section(6, 1 + i, :west, :ditch))
  expect preview_in_the_pass(divide)?.text
    == "Red herd would be called in first. Blue herd would be called in first. You'd gain 6 points."
}

test "only the herd whose alpaca is shut off is called in, by anything but a gate" {
  (square, herd) = each(((6, 1), "Red herd"), ((7, 3), "Blue herd"))
  barrier = each(Barrier.all)
  text = preview_in_the_pass(ring(square, square, barrier))?.text else ""
  expect text.starts_with("{herd} would be called in first.") == (barrier != :gate)
  expect text.split_text("called in").list().size == if barrier == :gate { 1 } else { 2 }
}

test "nobody is called in from a tuft that's spare" {
  expect preview_in_the_pass(ring((7, 5), (7, 5), :ditch))?.text == "You'd gain 4 points."
}

test "calling a herd in doesn't color a line that has no forecast" {
  // The snugger pasture earns four points, and the vicuñas lose four squares.
  expect preview_in_the_pass(ring((6, 1), (6, 1)) + ring((0, 5), (1, 6)))
    == Remark { tone: :calm, text: "Red herd would be called in first." }
}

test "with no piece aimed, the line tells this hillside's story, or explains the lens" {
  tab = open_saved(played(:fox_country, ""))
  expect tab.has_text(css(".advice"), "A ditch lets the fox in too.")
  tab.click("Fox")
  expect tab.has_text(css(".advice"), "the shortest way to water.")
  tab.click("Herder")
  expect tab.has_text(css(".advice"), "the shortest way to each fold.")
}

test "the line under a far hillside tells who lives there" {
  (number, line) = each(
    (FarNumber(100), "A herd of seven alpacas shares this hillside with a herder and vicuñas."),
    (
      FarNumber(242),
      "Two herds of seven alpacas share this hillside with a herder, vicuñas and viscachas.",
    ),
    (
      FarNumber(499),
      "Four herds, of seven, four, five and six alpacas, share this hillside with a herder, vicuñas, viscachas and a fox.",
    ),
  )
  expect open_saved(journal_with(:far(number))).texts(css(".advice")) == [line]
}

// test/windows.py sets this itself, when it writes a line into the page.
test "the line tells its styles how long it is" {
  tab = open_saved(played(:whole_mountain, ""))
  expect tab.texts(css(".advice"))[0].char_count() == 76
  expect tab.attribute(css(".advice"), "style")?.replace(" ", "") == "--letters:76;"
}
