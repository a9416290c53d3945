// Choosing a hillside.
import widgets/dialog { Dialog }
import ./art/stars { Stars }
import ./art/terrain { Terrain }
import ./play
import ./rules/hillsides { Hillside }

pub view Atlas(on.close) {
  <Dialog class="wide-dialog" aria-label="Hillsides" on.close={on.close()}>
    <header>
      <h2>"Hillsides"</h2>
      <button class="ghost" on.click={on.close()}>"Close"</button>
    </header>
    <p class="muted">"Each one keeps what you've built on it."</p>
    <div class="hillsides">
      for hillside in Hillside.all {
        <button
          class="plain hillside hillside-{hillside.name}"
          aria-pressed={hillside == play.hillside}
          on.click={
            play.go_to(hillside)
            on.close()
          }
        >
          <Postcard hillside={hillside} best={play.best_on(hillside)}/>
        </button>
      }
    </div>
  </Dialog>
}

view Postcard(hillside: Hillside, best: Int?) {
  <Terrain ground={hillside.deal().highland.land.ground}/>
  <strong>"{Int(hillside) + 1}. {hillside.title}"</strong>
  <span class="record">
    <small class="muted">
      if best is some(total) { "Best: {total}" } else { "Not yet settled" }
    </small>
    <Stars earned={best.map(total => hillside.targets().stars_for(total)) else 0}/>
  </span>
}
