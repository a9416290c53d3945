// The line under the map. It says what the held piece would do, or else what the hillside asks for.
import ./art/tassels { tassel_of }
import ./held
import ./lenses
import ./play
import ./rules/creatures { Species }
import ./rules/grazing { is_called_in }
import ./rules/highland { Highland, Resident }
import ./rules/land { Land }
import ./rules/near { story }
import ./rules/pasture { Pasture }
import ./rules/score { Score, score_of }
import ./words { listed, the_species, who_lives_on }

type Tone = calm | good | bad
data Remark { tone: Tone, text: Text }

live remark = if not held.thirsty.is_empty() {
  Remark { tone: :bad, text: thirst_warning(held.thirsty) }
} else if held.outcome is some(highland)
    and preview(play.game.highland.land, play.score, highland) is some(change) {
  change
} else if lenses.lens is :eyes_of(species) {
  Remark { tone: :calm, text: lens_caption(species) }
} else if play.game.is_over() {
  Remark {
    tone: :calm,
    text: "The day's work is done. Choose an animal above the map to see the rooms that you made for it.",
  }
} else if play.hillside is :near(near) {
  Remark { tone: :calm, text: story(near) }
} else {
  Remark { tone: :calm, text: who_lives_on(play.game.highland) }
}

pub view Advice() {
  <p
    class="advice tone-{@remark.tone.name}"
    role="status"
    // A style sheet can't count letters, and advice.css sets a very long forecast smaller to fit.
    style.--letters={@remark.text.char_count()}
  >
    {@remark.text}
  </p>
}

fn lens_caption(species: Species) -> Text {
  goal = if species == :herder { "each fold" } else { "water" }
  "The tint is everywhere {the_species(species)} can go. Arrows mark the doors in use, and dots the shortest way to {goal}."
}

fn thirst_warning(thirsty: [Resident]) -> Text {
  cut_off = Species.all.filter(species => thirsty.any(resident => resident.species == species))
  "Not here: that would leave {listed(cut_off.map(the_species))} with no route to water."
}

// Calling a herd in costs nothing, so it leaves the tone to the forecast.
fn preview(land: Land, score: Score, outcome: Highland) -> Remark? {
  change = forecast(score, score_of(outcome))
  var sentences = List<Text>()
  for i in 0..score.herds.size {
    if is_called_in(i, score.herds, land, outcome.land) {
      sentences.push("{tassel_of(i).label} would be called in first.")
    }
  }

  if change is some(told) { sentences.push(told.text) }
  if sentences.is_empty() { return none }
  Remark { tone: change?.tone else :calm, text: sentences.join(" ") }
}

// Returns none if the piece would make no difference yet.
fn forecast(before: Score, after: Score) -> Remark? {
  var sentences = List<Text>()
  for i, herd in after.herds {
    if plight(herd.pasture) != plight(before.herds[i].pasture) {
      sentences.push("{tassel_of(i).label} would {plight(herd.pasture)}.")
    }
  }

  for i, wild in after.wild {
    if wild.is_parted and not before.wild[i].is_parted {
      sentences.push("The {wild.species.plural} would be parted.")
    }
  }

  gain = after.total() - before.total()
  if gain != 0 {
    sentences.push(
      "You'd {if gain > 0 { "gain" } else { "lose" }} {gain.abs().with_noun("point", "points")}."
    )
  }

  if sentences.is_empty() { return none }
  Remark { tone: if gain > 0 { :good } else { :bad }, text: sentences.join(" ") }
}

fn plight(pasture: Pasture) -> Text {
  if pasture.is_settled() {
    "settle"
  } else if pasture.is_enclosed {
    "have too little grass"
  } else {
    "get loose"
  }
}
