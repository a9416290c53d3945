import widgets/tabs
import widgets/tooltips { Tooltips }
import ./advice { Advice }
import ./board { Board }
import ./hand { Hand }
import ./lenses { Lenses }
import ./scoreboard { Scoreboard }

view Page() {
  <div class="page light">
    <header class="masthead">
      <h1>"Walls With Small Doors"</h1>
    </header>
    <main>
      <div class="land">
        <Lenses/>
        <tabs.Panel id="lenses" class="lens-panel"><Board/></tabs.Panel>
        <Advice/>
      </div>
      <div class="sidebar"><Hand/><Scoreboard/></div>
    </main>
    <Tooltips/>
  </div>
}
