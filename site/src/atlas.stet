// Choosing a hillside.
import widgets/dialog { Dialog }
import ./far_atlas { FarAtlas }
import ./hillside_card { HillsideCard }
import ./play
import ./rules/hillsides { Hillside }
import ./rules/near { Near }

pub view Atlas(on.close) {
  fn choose(hillside: Hillside) {
    play.go_to(hillside)
    on.close()
  }

  <Dialog class="wide-dialog" aria-label="Hillsides" on.close={on.close()}>
    <header>
      <h2>"Hillsides"</h2>
      <button class="ghost" on.click={on.close()}>"Close"</button>
    </header>
    <p class="muted">"Each one keeps what you've built on it."</p>
    <div class="hillsides">
      for near in Near.all {
        <HillsideCard hillside={:near(near)} on.choose={choose(:near(near))}/>
      }
    </div>
    <FarAtlas on.choose={choose(value)}/>
  </Dialog>
}
