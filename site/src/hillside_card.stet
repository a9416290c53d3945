// A hillside's button in the chooser, with its best score and the stars that it earned.
import ./art/stars { Stars }
import ./art/terrain { Terrain }
import ./play
import ./rules/hillsides { Hillside }
import ./rules/score { Targets }

pub view HillsideCard(hillside: Hillside, on.choose) {
  <button
    class="plain hillside hillside-{hillside.name()}"
    class.pictured={hillside is :near(_)}
    aria-pressed={hillside == play.hillside}
    on.click={on.choose()}
  >
    if hillside is :near(near) {
      <Terrain ground={near.layout().highland.land.ground}/>
      <strong>"{Int(near) + 1}. {near.title}"</strong>
    } else {
      <strong>{hillside.title()}</strong>
    }
    <Record best={play.best_on(hillside)} targets={hillside.targets()}/>
  </button>
}

view Record(best: Int?, targets: Targets) {
  <span class="record">
    <small class="muted">
      if best is some(total) { "Best: {total}" } else { "Not yet settled" }
    </small>
    <Stars earned={best.map(total => targets.stars_for(total)) else 0}/>
  </span>
}
