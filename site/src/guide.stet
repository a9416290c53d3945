// How to play.
import widgets/dialog { Dialog }
import widgets/shortcuts
import ./doors { DoorTable }
import ./keys
import ./rules/score

pub view Guide(on.close) {
  <Dialog class="wide-dialog" aria-label="How to play" on.close={on.close()}>
    <header>
      <h2>"How to play"</h2>
      <button class="ghost" on.click={on.close()}>"Close"</button>
    </header>
    <p class="muted">"The herders want their alpacas enclosed, and everyone else needs to roam."</p>
    <div class="halves">
      <div>
        <Rules/>
        <Points/>
      </div>
      <div>
        <DoorTable/>
        <Controls/>
      </div>
    </div>
  </Dialog>
}

view Rules() {
  <h3>"Rules"</h3>
  <ul>
    <li>
      "Lay pieces along the lines between squares. A new piece replaces whatever is under it."
    </li>
    <li>
      "A herd settles in an enclosure with water and a tuft of grass for each alpaca. Its flag marks its fold, and says how many there are."
    </li>
    <li>
      "A herd lives at its fold, and is called in before a piece is laid. So you may wall off the grass where it's grazing."
    </li>
    <li>"Crags count as walls, but the rim of the map doesn't. Anyone can wade through a pool."</li>
    <li>"An alpaca can stray off the rim, but nobody comes in or goes round that way."</li>
    <li>"No piece may leave anyone without a route to water. Routes have to stay on the map."</li>
    <li>"Choose an animal above the map to see where it can go."</li>
    <li>
      "If you're stuck, “Show a way” steps through one way to three stars, and leaves your game as it is. “Carry on from here” replaces your game with the way's moves so far, for you to finish."
    </li>
  </ul>
}

view Points() {
  <h3>"A settled herd earns"</h3>
  <ul>
    <li><b>"{score.points_per_alpaca}"</b>" for each alpaca."</li>
    <li>
      <b>"{score.most_snug_points}"</b>
      " for a snug pasture, less {score.cost_per_spare_tuft} for each spare tuft."
    </li>
    <li><b>"{score.long_walk}"</b>" if a herder can walk to its fold, less 1 for each step."</li>
    <li><b>"{score.fox_proof_points}"</b>" if there's a fox, and it can't reach the fold."</li>
  </ul>
  <h3>"The wild ranges earn"</h3>
  <ul>
    <li><b>"1"</b>" for each square that the vicuñas can reach."</li>
    <li><b>"1"</b>" for every two that the viscachas can."</li>
    <li>"If you part two families, only the smaller range counts."</li>
  </ul>
}

view Controls() {
  <h3>"Controls"</h3>
  <p>
    "Click to lay a piece, and right-click to turn it. Or tab to the map, and use the arrows and Enter."
  </p>
  <shortcuts.Sheet commands={keys.commands}/>
}
