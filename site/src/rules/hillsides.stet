// Every hillside: the six near ones, which are written by hand, and the four hundred far ones.
import ./far { FarNumber, far_layout, far_targets, first_far }
import ./game { Game }
import ./layout { Layout }
import ./near { Near }
import ./score { Targets }
import ./way { Way, way_of }

pub type Hillside = near(Near) | far(FarNumber)

// What its game and its best score are saved under.
pub fn Hillside.name(self) -> Text {
  match self {
    :near(near) => near.name
    :far(number) => "far_{number}"
  }
}

// So no two hillsides share a game or a best score.
pub proof fn names_differ(a: Hillside, b: Hillside) { claim (a.name() == b.name()) == (a == b) }

pub fn Hillside.title(self) -> Text {
  match self {
    :near(near) => near.title
    :far(number) => "Far Hillside {number}"
  }
}

pub fn Hillside.targets(self) -> Targets {
  match self {
    :near(near) => near.targets()
    :far(number) => far_targets(number)
  }
}

pub fn Hillside.next(self) -> Hillside? {
  match self {
    :near(near) => if Near.all.get(Int(near) + 1) is some(next) {
      :near(next)
    } else {
      :far(first_far)
    }
    :far(number) => :far(try FarNumber.of(number + 1))
  }
}

pub fn Hillside.deal(self, seed: u32? = none) -> Game { @layout().deal(seed: seed) }
pub fn Hillside.way(self) -> Way { way_of(@layout()) }

fn Hillside.layout(self) -> Layout {
  match self {
    :near(near) => near.layout()
    :far(number) => far_layout(number)
  }
}
