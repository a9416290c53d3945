// Choosing a far hillside: by its number, from those that have been played, or by chance.
import icons { Icon }
import ./hillside_card { HillsideCard }
import ./play
import ./rules/far { first_far, last_far, read_far_number }
import ./rules/hillsides { Hillside }

pub view FarAtlas(on.choose: Hillside) {
  var typed = ""
  var is_refused = false
  live played = play.far_played()
  live surprises = play.far_surprises()

  fn go() {
    if read_far_number(@typed) is some(number) {
      on.choose(:far(number))
    } else {
      @is_refused = true
    }
  }

  <section class="far" aria-label="Far hillsides">
    <h3>"Far hillsides"</h3>
    // Below the field, the refusal could be scrolled out of sight.
    if @is_refused {
      <p class="danger" role="alert">"Choose a number from {first_far} to {last_far}."</p>
    } else {
      <p class="muted">"The first digit is the number of herds."</p>
    }
    <form on.submit={go()}>
      <input
        aria-label="Far hillside number"
        inputmode="numeric"
        autocomplete="off"
        placeholder="{first_far} to {last_far}"
        aria-invalid={@is_refused}
        value={edit @typed}
        on.input={@is_refused = false}
      />
      <button class="primary">"Go"</button>
      <button
        type="button"
        disabled={@surprises.is_empty()}
        on.click={on.choose(:far(@surprises[Random.below(@surprises.size)]))}
      >
        <Icon name={icons.dices}/>"Surprise me"
      </button>
    </form>
    if @played.is_empty() {
      <p class="muted">"Those that you've played will be listed here."</p>
    }
    <div class="played">
      for number in @played {
        <HillsideCard hillside={:far(number)} on.choose={on.choose(:far(number))}/>
      }
    </div>
  </section>
}
