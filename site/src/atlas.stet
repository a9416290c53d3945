// Choosing a hillside.
import widgets/dialog { Dialog }
import ./art/terrain { Terrain }
import ./far_atlas { FarAtlas }
import ./play
import ./record { Record }
import ./rules/hillsides { Hillside }
import ./rules/near { Near }

pub view Atlas(on.close) {
  fn choose(hillside: Hillside) {
    play.go_to(hillside)
    on.close()
  }

  <Dialog class="wide-dialog" aria-label="Hillsides" on.close={on.close()}>
    <header>
      <h2>"Hillsides"</h2>
      <button class="ghost" on.click={on.close()}>"Close"</button>
    </header>
    <p class="muted">"Each one keeps what you've built on it."</p>
    <div class="hillsides">
      for near in Near.all {
        hillside = Hillside.near(near)
        <button
          class="plain hillside hillside-{near.name}"
          aria-pressed={hillside == play.hillside}
          on.click={choose(hillside)}
        >
          <Postcard near={near} best={play.best_on(hillside)}/>
        </button>
      }
    </div>
    <FarAtlas on.choose={choose(value)}/>
  </Dialog>
}

view Postcard(near: Near, best: Int?) {
  <Terrain ground={near.layout().highland.land.ground}/>
  <strong>"{Int(near) + 1}. {near.title}"</strong>
  <Record best={best} targets={near.targets()}/>
}
