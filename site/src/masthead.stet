// The title, and the buttons that act on the game as a whole.
import icons { Icon }
import ./afresh
import ./atlas { Atlas }
import ./guide { Guide }
import ./play

pub view Masthead() {
  var is_choosing = false
  var is_reading = false

  <header class="masthead">
    <h1>"Walls With Small Doors"</h1>
    <button class="chooser" aria-haspopup="dialog" on.click={@is_choosing = true}>
      <Icon name={icons.map}/>{play.hillside.title()}<Icon name={icons.chevron_down}/>
    </button>
    <button class="ghost" disabled={not play.has_moved} on.click={play.undo()}>
      <Icon name={icons.undo_2}/><span class="caption">"Undo"</span>
    </button>
    <button
      class="ghost"
      disabled={not play.has_moved and not play.is_cut_short}
      on.click={afresh.ask_to_start_over()}
    >
      <Icon name={icons.eraser}/><span class="caption">"Start over"</span>
    </button>
    <button class="ghost" aria-haspopup="dialog" on.click={@is_reading = true}>
      <Icon name={icons.book_open}/><span class="caption">"How to play"</span>
    </button>
  </header>
  if @is_reading { <Guide on.close={@is_reading = false}/> }
  if @is_choosing { <Atlas on.close={@is_choosing = false}/> }
}
