import widgets/tooltips { Tooltips }
import ./advice { Advice }
import ./board { Board }
import ./hand { Hand }
import ./scoreboard { Scoreboard }

view Page() {
  <div class="page light">
    <header class="masthead">
      <h1>"Walls With Small Doors"</h1>
    </header>
    <main>
      <div class="land"><Board/><Advice/></div>
      <div class="sidebar"><Hand/><Scoreboard/></div>
    </main>
    <Tooltips/>
  </div>
}
