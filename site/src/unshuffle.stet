// The way back from a shuffle, since only the deal as written promises three stars.
import ./afresh
import ./offer { Offer }

pub view Unshuffle() {
  <Offer words="The pieces are shuffled.">
    <button on.click={afresh.ask_to_start_over(order: :as_written)}>"Unshuffle"</button>
  </Offer>
}
