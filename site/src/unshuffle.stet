// The way back from a shuffle, since only the deal as written promises three stars.
import ./afresh

pub view Unshuffle() {
  <div class="panel unshuffle">
    <span class="muted">"The pieces are shuffled."</span>
    <button on.click={afresh.ask_to_start_over(order: :as_written)}>"Unshuffle"</button>
  </div>
}
