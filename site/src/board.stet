// The map.
import ./art/geometry { picture_height, picture_width }
import ./art/residents { Residents }
import ./art/terrain { Terrain }
import ./play

pub view Board() {
  <div class="board">
    <Terrain ground={play.game.highland.land.ground}/>
    <svg
      id="map"
      viewBox="0 0 {picture_width} {picture_height}"
      role="img"
      aria-label="The hillside"
    >
      <Residents highland={play.game.highland} herds={play.score.herds}/>
    </svg>
  </div>
}
