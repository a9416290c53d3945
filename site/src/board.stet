// The map, and laying a piece on it with the pointer.
import ./art/geometry { margin, picture_height, picture_width, sky_height, square_size }
import ./art/residents { Residents, ThirstBubble }
import ./art/rooms { Doors, Rooms, Tracks }
import ./art/stonework { Sections }
import ./art/terrain { Terrain }
import ./focus
import ./held { Aim }
import ./keys
import ./lenses
import ./pinch
import ./play

pub view Board() {
  <div
    class="board"
    on.mount={pinch.watch()}
    class.dusk={play.game.is_over()}
    class.through-lens={lenses.lens != :landscape}
  >
    <Terrain ground={play.game.highland.land.ground}/>
    <svg
      id={focus.Target.map.id}
      viewBox="0 0 {picture_width} {picture_height}"
      role="button"
      aria-label="The hillside. Arrow keys move the piece, and Enter lays it."
      tabindex="0"
      on.pointerdown={point(event)}
      on.pointermove={point(event)}
      on.pointerleave={if not held.is_by_touch and not event.touch { held.withdraw() }}
      // The second half of a double click would lay the next piece on top of this one.
      on.click={if not held.is_by_touch and event.click_count <= 1 { held.lay() }}
      on.keydown={keys.press_on_map(event)}
      on.contextmenu.prevent={if not pinch.is_source_of(event) { held.turn() }}
    >
      <Scene key={play.hillside}/>
    </svg>
  </div>
}

view Scene() {
  if lenses.lens is :eyes_of(species) {
    <Rooms key={species} highland={lenses.highland} species={species}/>
    <Tracks highland={lenses.highland} species={species}/>
  }
  <g class="built"><Sections sections={play.game.highland.land.sections()}/></g>
  <Residents highland={play.game.highland} herds={play.score.herds}/>
  if held.sections is some(sections) {
    <g class="held" class.refused={not held.thirsty.is_empty()}><Sections sections={sections}/></g>
  }
  if lenses.lens is :eyes_of(species) { <Doors highland={lenses.highland} species={species}/> }
  for resident in held.thirsty { <ThirstBubble resident={resident}/> }
}

fn point(event: PointerEvent) {
  if pinch.is_source_of(event) { return }
  if aim_of(event) is some(aim) { held.aim_at(aim, event.touch or event.pen) }
}

fn aim_of(event: PointerEvent) -> Aim? {
  // A pen hovers over the map on its way to "Lay it here", and mustn't take the piece along.
  if event.pen and event.pressure == 0.0 { return none }

  scale = F64(picture_width) / event.width
  Aim {
    x: (event.x * scale - F64(margin)) / F64(square_size),
    y: (event.y * scale - F64(sky_height)) / F64(square_size),
  }
}
