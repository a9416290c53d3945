// "Show a way": a look at how the open hillside can be won, and carrying on from any move of it.
import icons { Icon }
import widgets/dialog { Dialog }
import ./afresh
import ./art/geometry { picture_height, picture_width }
import ./art/residents { Residents }
import ./art/stonework { PiecePicture, Sections }
import ./art/terrain { Terrain }
import ./focus
import ./offer { Offer }
import ./play
import ./rules/highland { Highland }
import ./rules/hillsides { Hillside }
import ./rules/land { Section }
import ./rules/score { HerdScore, score_of }
import ./rules/way { Step }
import ./words { piece_name }

pub var is_open = false

pub view ShowAWay() {
  // Looking at a way never changes a game, a best score or a star. Only carrying on saves.
  claim never uses Storage except [play.try_carrying_on, play.start_over_and_carry_on]

  <Offer words="How can it be won?">
    <button aria-haspopup="dialog" on.click={@is_open = true}>
      <Icon name={icons.lightbulb}/>"Show a way"
    </button>
  </Offer>
  if @is_open { <Walkthrough/> }
}

view Walkthrough() {
  <Dialog
    class="wide-dialog walkthrough"
    aria-label="One way to three stars"
    on.close={@is_open = false}
  >
    <header>
      <h2>"One way to three stars"</h2>
      <button class="ghost" on.click={@is_open = false}>"Close"</button>
    </header>
    if play.is_shuffled {
      <p class="muted">"This way is for the pieces unshuffled."</p>
    }
    <Moves key={play.hillside} hillside={play.hillside}/>
  </Dialog>
}

view Moves(hillside: Hillside) {
  var made = 0
  live way = hillside.way()
  live highland = @way.game_after(@made).highland
  live score = score_of(@highland)
  live step: Step? = @way.steps.get(@made - 1)

  // A button can't keep the focus once it's disabled. The other button mustn't have it either, or
  // one press too many would turn back.
  fn go_to(moves: Int) {
    @made = moves
    if moves == 0 or moves == @way.steps.size { Window.focus("way-status") }
  }

  <div class="moves">
    <Picture highland={@highland} herds={@score.herds} marked={@step?.laid else []}/>
    <div class="stepper">
      <button disabled={@made == 0} on.click={go_to(@made - 1)}>
        <Icon name={icons.chevron_left}/>"Back"
      </button>
      <div id="way-status" role="status" tabindex="-1">
        if @step is some(step) {
          <span class="used" class.discarded={step.laid is none}>
            <PiecePicture piece={step.piece}/>
          </span>
        }
        <div>
          <p class="tally">
            "Move {@made} of {@way.steps.size}: {@score.total().with_noun("point", "points")}"
          </p>
          <p class="deed muted">
            if @step is some(step) {
              {deed(step)}
            } else {
              "{hillside.title()}, with nothing built."
            }
          </p>
        </div>
      </div>
      <button
        class="primary"
        autofocus
        disabled={@made == @way.steps.size}
        on.click={go_to(@made + 1)}
      >
        "Next"<Icon name={icons.chevron_right}/>
      </button>
      <button
        class="carry-on"
        disabled={@made == 0 or @made == @way.steps.size}
        on.click={carry_on(hillside, @made)}
      >
        "Carry on from here"
      </button>
    </div>
  </div>
}

// A no leaves the way open, so that the player doesn't lose their place in it.
action carry_on(place: Hillside, count: Int) {
  skip if running

  if not play.try_carrying_on(place, count) {
    question = "Replace your game on {place.title()} with the way up to move {count}?"
    if not await afresh.confirm_taking_down(question) { return }
    play.start_over_and_carry_on(place, count)
  }

  @is_open = false
  focus.after_carrying_on()
}

fn deed(step: Step) -> Text {
  name = piece_name(step.piece).lower_ascii()
  if step.laid is none { "Discard this {name}." } else { "Lay this {name} where it's marked." }
}

view Picture(highland: Highland, herds: List<HerdScore>, marked: List<Section>) {
  <div class="picture">
    <Terrain ground={highland.land.ground}/>
    <svg
      id="way-map"
      viewBox="0 0 {picture_width} {picture_height}"
      role="img"
      aria-label="The hillside so far"
    >
      <g class="earlier">
        <Sections sections={highland.land.sections().filter(section => not marked.has(section))}/>
      </g>
      <g class="marked"><Sections sections={marked}/></g>
      <Residents highland={highland} herds={herds}/>
    </svg>
  </div>
}
