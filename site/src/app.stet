import widgets/dialog { ConfirmDialog }
import widgets/tabs
import widgets/tooltips { Tooltips }
import ./advice { Advice }
import ./board { Board }
import ./ending { Ending }
import ./hand { Hand }
import ./keys
import ./lenses { Lenses }
import ./masthead { Masthead }
import ./play
import ./scoreboard { Scoreboard }

view Page() {
  <div class="page light" on.keydown={keys.press(event)}>
    <Masthead/>
    <main>
      <div class="land">
        <Lenses/>
        <tabs.Panel id="lenses" class="lens-panel"><Board/></tabs.Panel>
        <Advice/>
      </div>
      <div class="sidebar">
        if play.game.is_over() { <Ending/> } else { <Hand/> }
        <Scoreboard/>
      </div>
    </main>
    <ConfirmDialog/>
    <Tooltips/>
  </div>
}
