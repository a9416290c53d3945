// What the player is told about a save that couldn't all be used.
import ./play

pub view Notices() {
  if play.is_save_unreadable {
    <Notice>"Your saved games couldn't be read, so you're starting afresh."</Notice>
  }
  if play.is_cut_short { <Notice>"Part of this game couldn't be replayed."</Notice> }
}

view Notice(children: view()) {
  <p class="notice alert warning" role="alert">children()</p>
}
