// What takes the hand's place once a game is over.
import icons { Icon }
import ./afresh
import ./art/stars { Stars }
import ./focus
import ./play

table verdict(stars: Int) -> Str {
  0    => "Night falls on a restless herd"
  1    => "Every herd is home"
  2    => "Good walls, good neighbors"
  else => "A mountain with room for everyone"
}

pub view Ending() {
  <section id={focus.Target.result.id} class="panel ending" aria-label="Result" tabindex="-1">
    <span class="rating"><Stars earned={play.stars}/></span>
    <h2>{verdict(play.stars)}</h2>
    if play.stars == 0 {
      <p class="muted">"The pieces have run out. Undo a few, or begin afresh."</p>
    } else if play.best_on(play.hillside) is some(best) {
      <p class="muted">"You scored {play.score.total()}, and your best here is {best}."</p>
    }
    if play.stars > 0 and play.hillside.next() is some(next) {
      <button class="primary" on.click={play.go_to(next)}>
        "On to {next.title()}"<Icon name={icons.arrow_right}/>
      </button>
    }
    <div class="again">
      <button on.click={afresh.ask_to_start_over()}>
        <Icon name={icons.rotate_ccw}/>"Play again"
      </button>
      <button
        data-tip="Play again with the pieces in a new order"
        on.click={afresh.ask_to_start_over(order: :shuffled)}
      >
        <Icon name={icons.shuffle}/>"Shuffle"
      </button>
    </div>
  </section>
}
