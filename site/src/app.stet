import widgets/dialog { ConfirmDialog }
import widgets/tabs
import widgets/tooltips { Tooltips }
import ./advice { Advice }
import ./art/geometry { picture_height, picture_width }
import ./board { Board }
import ./ending { Ending }
import ./hand { Hand }
import ./keys
import ./lenses { Lenses }
import ./masthead { Masthead }
import ./notices { Notices }
import ./play
import ./rules/journal { Journal }
import ./scoreboard { Scoreboard }
import ./unshuffle { Unshuffle }
import ./walkthrough { ShowAWay }

// Starting over can't be undone, so nothing on the page may do it without a yes from the player.
claim before play.start_over { dialog.confirm returned true }
claim before play.shuffle { dialog.confirm returned true }
claim before play.unshuffle { dialog.confirm returned true }
claim before play.start_over_and_carry_on { dialog.confirm returned true }

claim never uses Journal.start_over except [
  play.start_over,
  play.shuffle,
  play.unshuffle,
  play.start_over_and_carry_on,
]

view Page() {
  <div
    class="page light"
    // The style sheets use this to find how wide a map can be for a given height.
    style.--map-ratio="{picture_width} / {picture_height}"
    on.keydown={keys.press(event)}
  >
    <Masthead/>
    <main>
      <div class="land">
        <div class="lens-row"><Lenses/></div>
        <tabs.Panel id="lenses" class="lens-panel"><Board/></tabs.Panel>
        <Advice/>
      </div>
      <div class="sidebar">
        <Notices/>
        if play.game.is_over() { <Ending/> } else { <Hand/> }
        if play.is_shuffled { <Unshuffle/> }
        <ShowAWay/>
        <Scoreboard/>
      </div>
    </main>
    <ConfirmDialog/>
    <Tooltips/>
  </div>
}
