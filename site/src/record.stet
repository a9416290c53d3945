// A hillside's best score, and the stars that it earned.
import ./art/stars { Stars }
import ./rules/score { Targets }

pub view Record(best: Int?, targets: Targets) {
  <span class="record">
    <small class="muted">
      if best is some(total) { "Best: {total}" } else { "Not yet settled" }
    </small>
    <Stars earned={best.map(total => targets.stars_for(total)) else 0}/>
  </span>
}
