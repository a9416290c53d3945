// Choosing whose eyes to see the land through.
import icons { Icon }
import widgets/tabs
import ./art/figures { Portrait }
import ./art/rooms { FloorPlan }
import ./held
import ./play
import ./rules/creatures { Species }

pub type Lens = landscape | eyes_of(Species)

var chosen = Lens.landscape

live species_here =
  Species.all.filter(species => not play.game.highland.residents_of(species).is_empty())

live choices: List<Lens> = [Lens.landscape] + @species_here.map(species => Lens.eyes_of(species))

// The species that was chosen may not live on the next hillside.
pub live lens = if @choices.has(@chosen) { @chosen } else { Lens.landscape }

// The lenses look ahead, and show the land as the held piece would leave it.
pub live highland = held.outcome else play.game.highland

pub fn choose_next() {
  current = @choices.find(@lens) else panic("the lens is one of the choices")
  @chosen = @choices[(current + 1) % @choices.size]
}

pub view Lenses() {
  <tabs.Tabs
    id="lenses"
    class="lenses"
    aria-label="See the land as"
    items={@choices}
    selected={@lens}
    on.select={@chosen = value}
  >
    view label(choice) { <LensLabel choice={choice}/> }
  </tabs.Tabs>
}

view LensLabel(choice: Lens) {
  match choice {
    :landscape => <span class="who"><Icon name={icons.mountain_snow}/>"Landscape"</span>
    :eyes_of(species) => {
      <span class="who"><Portrait species={species}/>{species.label}</span>
      <span class="plan plan-{species.name}">
        <FloorPlan highland={@highland} species={species}/>
      </span>
    }
  }
}
