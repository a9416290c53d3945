// The pieces in the player's hand, and those still to come.
import icons { Icon }
import widgets/list_keys
import ./art/stonework { PiecePicture }
import ./doors { PieceNote }
import ./focus
import ./held
import ./play
import ./words { piece_name }

pub view Hand() {
  <section class="panel hand" aria-label="Your pieces">
    <header>
      <h2>"Your pieces"</h2>
      <span class="muted">"{play.game.pieces_left()} left"</span>
    </header>
    if held.is_by_touch {
      <button
        class="primary"
        disabled={held.outcome is none}
        on.click={
          held.lay()
          focus.after_lay_it_here()
        }
      >
        <Icon name={icons.check}/>"Lay it here"
      </button>
    }
    <div class="slots">
      for slot, piece in play.game.hand key slot {
        is_held = slot == held.slot
        <button class="plain slot" aria-pressed={is_held} on.click={held.choose(slot)}>
          <PiecePicture piece={if is_held { piece.posed(held.pose) } else { piece }}/>
          <span>{piece_name(piece)}</span>
        </button>
      }
    </div>
    if held.piece is some(piece) { <PieceNote piece={piece}/> }
    <div class="tools">
      <button data-tip="Or right-click the map" data-tip-keys="R" on.click={held.turn()}>
        <Icon name={icons.rotate_cw}/>"Turn"
      </button>
      <button data-tip="Mirror the piece" data-tip-keys="F" on.click={held.flip()}>
        <Icon name={icons.arrow_left_right}/>"Flip"
      </button>
      <button
        on.click={
          held.discard()
          focus.after_discard_or_finish()
        }
      >
        <Icon name={icons.x}/>"Discard"
      </button>
    </div>
    if not play.game.pile.is_empty() { <Pile/> }
  </section>
}

// Tab stops at the first piece and the arrows go along the rest, so that each shows its name.
view Pile() {
  fn step_from(place: Size, event: KeyEvent) {
    move = list_keys.move_for(event.key, :row) else return
    next = list_keys.item_after(move, place, play.game.pile.size, :stop, _ => true) else return
    event.prevent_default()
    Window.focus("to-come-{next}")
  }

  <div class="pile">
    <span class="muted">"Next"</span>
    <ol aria-label="Pieces to come">
      for i, piece in play.game.pile key i {
        <li
          id="to-come-{i}"
          tabindex={if i == 0 { 0 } else { -1 }}
          aria-label={piece_name(piece)}
          data-tip={piece_name(piece)}
          on.keydown={step_from(i, event)}
        >
          <PiecePicture piece={piece}/>
        </li>
      }
    </ol>
  </div>
}
