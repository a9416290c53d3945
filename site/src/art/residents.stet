// Everyone who lives on the hillside, standing where they belong.
import ../rules/creatures { Species }
import ../rules/grazing { Tuft, tufts_grazed }
import ../rules/grid { edge_beside }
import ../rules/highland { Highland, Resident }
import ../rules/land { Land }
import ../rules/score { HerdScore }
import ./figures { Figure, Hut }
import ./geometry { Point, middle_of, wobble }
import ./tassels { tassel_of }

const fleeces: List<Literal> = ["#fffaf0", "#f0dcb8", "#a9744c", "#fffaf0", "#cfc8c2"]

pub view Residents(highland: Highland, herds: List<HerdScore>) {
  for resident in highland.residents {
    if resident.species != :alpaca { <Neighbor resident={resident}/> }
  }
  for index, herd in herds key herd.herd.home {
    <Herd
      index={index}
      herd={herd}
      land={highland.land}
      spots={spots_of(index, herds, highland.land)}
    />
  }
}

pub view ThirstBubble(resident: Resident) {
  <g class="thirst" transform="translate({middle_of(resident.home).plus(14, -46).text()})">
    <path class="bubble" d="M-10 14A17 17 0 1 1 0 17L-12 24Z"/>
    <path class="drop" d="M0-11Q8-1 7 4A7 7 0 0 1-7 4Q-8-1 0-11Z"/>
    <path class="strike" d="M-10 10L10-10"/>
  </g>
}

view Neighbor(resident: Resident) {
  middle = middle_of(resident.home)

  <g class="resident" data-species={resident.species}>
    if resident.species == :herder {
      <g transform="translate({middle.plus(-9, 10).text()})"><Hut/></g>
      <Animal species={:herder} feet={middle.plus(13, 24)} seed={0}/>
    } else if resident.count == 1 {
      <Animal species={resident.species} feet={middle.plus(0, 16)} seed={resident.home}/>
    } else {
      for i in 0..Int(resident.count) {
        <Animal
          species={resident.species}
          feet={middle.plus(i * 30 - 15, 9 + i * 11)}
          seed={resident.home + i * 3}
        />
      }
    }
  </g>
}

view Herd(index: Int, herd: HerdScore, land: Land, spots: List<Point>) {
  <g
    class="resident herd"
    class.settled={herd.pasture.is_settled()}
    data-species="alpaca"
    style.--herd={tassel_of(index).color}
  >
    <ellipse
      class="fold"
      cy="-10"
      rx="28"
      ry="13"
      transform="translate({middle_of(herd.herd.home).text()})"
    />
    for i, spot in spots key i {
      <g style.--fleece={fleeces[(i + index) % fleeces.size]}>
        <Alpaca feet={spot} seed={herd.herd.home + i}/>
      </g>
    }
    <Flag herd={herd.herd} land={land}/>
  </g>
}

// A flag flies over its fold's north side. If there's an opening there, it's lowered to the middle
// of the square, where even a stile on every side leaves just room for it.
view Flag(herd: Resident, land: Land) {
  is_lowered = land.barriers[edge_beside(herd.home, :north)] is not (none | some(:wall))
  top = if is_lowered { -11 } else { -43 }

  <g class="flag" transform="translate({middle_of(herd.home).text()})">
    <path class="pole" d="M10 4V{top}"/>
    <path class="cloth" d="M10 {top}h-21l3 8l-3 8h21z"/>
    <text x="1" y={top + 13}>"{herd.count}"</text>
  </g>
}

// This is how long residents.css takes to fade an alpaca out and in.
const fade_time = 800ms

// A wall may stand between an alpaca's old spot and its new one, so no figure is ever moved. One
// fades out where it stood, and then another fades in.
view Alpaca(feet: Point, seed: Int) {
  var stood = feet
  live spots: List<Point> = if @stood == feet { [feet] } else { [@stood, feet] }

  task arrive {
    run while @stood != feet
    restart on feet

    await sleep(fade_time)
    @stood = feet
  }

  for spot in @spots key spot {
    <g class.leaving={spot != feet} class.arriving={spot != @stood}>
      <Animal species={:alpaca} feet={spot} seed={seed}/>
    </g>
  }
}

view Animal(species: Species, feet: Point, seed: Int) {
  <g class="animal" style.translate="{feet.x}px {feet.y}px" style.--beat="{seed % 11}">
    <g class="stance" class.facing-left={seed % 3 == 1}><Figure species={species}/></g>
  </g>
}

// A restless herd huddles at the back of its fold, three in one row and the rest in front, so that
// the tufts there can be counted. Once it settles, each alpaca goes to a tuft of its own.
fn spots_of(index: Int, herds: [HerdScore], land: Land) -> List<Point> {
  (herd, pasture) = (herds[index].herd, herds[index].pasture)
  if not pasture.is_settled() {
    fold = middle_of(herd.home)
    return List.filled_by(herd.count, i => if i < 3 {
      fold.plus(i * 19 - 19, -9)
    } else {
      fold.plus((i - 3) * 14 - 21, 0)
    })
  }

  tufts_grazed(index, herds, land).map(tuft => grazing_spot(tuft, land))
}

fn grazing_spot(tuft: Tuft, land: Land) -> Point {
  (square, place) = (tuft.square, tuft.place)
  tufts = Int(land.ground[square].tufts)
  middle_of(square).plus(place * 28 - (tufts - 1) * 14, 9 + wobble(square + place, 4))
}
