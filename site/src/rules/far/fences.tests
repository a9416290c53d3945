import random
import ../score { score_of }
import ./pens { draw_holding }

type Herds = Int where 1 <= it <= 4

test "the fences settle every herd, and let in whoever should get in" (seed: u32, herds: Herds) {
  var dice = random.new(seed)
  loop {
    holding = draw_holding(edit dice, herds) else continue
    sections = draw_fences(edit dice, holding) else continue
    expect Set.of(sections.map(section => section.edge)).size == sections.size

    built = holding.highland.with_sections(sections)
    score = score_of(built)
    expect score.herds.all(herd => herd.pasture.is_settled() and herd.walk is not none)
    expect score.herds.any(herd => herd.is_fox_proof) == (herds >= 3)
    expect score.wild.all(wild => not wild.is_parted and wild.squares > holding.open.size())
    return
  }
}
