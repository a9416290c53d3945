import ./art/terrain { Terrain }
import ./rules/hillsides { Hillside }

view Page() {
  <main>
    <h1>"Walls With Small Doors"</h1>
    <Terrain ground={Hillside.first_fold.deal().highland.land.ground}/>
  </main>
}
