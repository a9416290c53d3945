// The score, and where each of its points comes from.
import ./art/figures { Portrait }
import ./art/stars { Stars }
import ./art/tassels { Tassel, tassel_of }
import ./focus
import ./play
import ./rules/score { HerdScore, WildScore }
import ./words { capitalized }

pub view Scoreboard() {
  <section class="panel scoreboard" aria-label="Score">
    <header>
      <h2 class="total">{play.score.total().with_noun("point", "points")}</h2>
      <span class="rating"><Stars earned={play.stars}/></span>
    </header>
    <div class="progress">
      <p class="goal muted">{next_goal()}</p>
      if play.stars > 0 and not play.game.is_over() {
        <button
          class="small primary"
          on.click={
            play.make_move(:finish)
            focus.after_discard_or_finish()
          }
        >
          "Finish"
        </button>
      }
    </div>
    <ul>
      for index, herd in play.score.herds key index {
        <HerdRow herd={herd} tassel={tassel_of(index)}/>
      }
      for wild in play.score.wild { <WildRow wild={wild}/> }
    </ul>
  </section>
}

fn next_goal() -> Text {
  match play.stars {
    0 if play.game.is_over() => "Settling every herd would have earned the first star."
    0 => "Settle every herd for the first star."
    1 => goal_of(play.hillside.targets().two_stars, "second")
    2 => goal_of(play.hillside.targets().three_stars, "third")
    else => "That's all three stars."
  }
}

fn goal_of(target: Int, ordinal: Str) -> Text {
  if play.game.is_over() {
    "{target} points would have earned a {ordinal} star."
  } else {
    "Reach {target} points for a {ordinal} star."
  }
}

view HerdRow(herd: HerdScore, tassel: Tassel) {
  pasture = herd.pasture

  <li class="herd-{tassel.name}" style.--herd={tassel.color}>
    <Portrait species={:alpaca}/>
    <strong>{tassel.label}</strong>
    <b class="points">"{herd.points().total()}"</b>
    <div class="reasons">
      if pasture.is_settled() {
        <Earnings herd={herd}/>
      } else if pasture.is_enclosed {
        <span class="reason trouble">
          "Too little grass: {tufts(pasture.tufts)} for {pasture.mouths} alpacas"
        </span>
      } else {
        <span class="reason">"Needs an enclosure with water and {tufts(herd.herd.count)}"</span>
      }
    </div>
  </li>
}

fn tufts(count: Int) -> Text { count.with_noun("tuft", "tufts") }

view Earnings(herd: HerdScore) {
  points = herd.points()
  spare = herd.pasture.tufts - herd.pasture.mouths

  <Earning label="{herd.herd.count} settled" points={points.settled}/>
  <Earning label={if spare == 0 { "Snug" } else { "{tufts(spare)} spare" }} points={points.snug}/>
  <Earning
    label={if herd.walk is some(steps) { "{steps}-step walk" } else { "Herder shut out" }}
    points={points.walk}
  />
  if not play.game.highland.residents_of(:fox).is_empty() {
    <Earning
      label={if herd.is_fox_proof { "Fox-proof fold" } else { "Fox reaches fold" }}
      points={points.fox_proof}
    />
  }
}

view Earning(label: Text, points: Int) {
  <span class="reason earning" class.trouble={points == 0}>"{label} +{points}"</span>
}

view WildRow(wild: WildScore) {
  squares = wild.squares.with_noun("square", "squares")

  <li class="wild-{wild.species.name}">
    <Portrait species={wild.species}/>
    <strong>{capitalized(wild.species.plural)}</strong>
    <b class="points">"{wild.points()}"</b>
    <div class="reasons">
      if wild.is_parted {
        <span class="reason trouble">"Parted: the smaller range is {squares}"</span>
      } else {
        <span class="reason">"An unbroken range of {squares}"</span>
      }
    </div>
  </li>
}
