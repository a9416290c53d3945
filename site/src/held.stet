// The piece that the player is holding, and where it's aimed.
import ./play
import ./rules/grid { Corner, Heading, columns, rows }
import ./rules/highland { Highland, Resident }
import ./rules/pieces { Piece, Placement, Pose }

// A place on the map, measured in squares from its top left corner.
pub data Aim { x: F64, y: F64 }

// How the piece is turned, and where it's aimed if it's over the map.
pub data Grip { pose: Pose = Pose {}, aim: Aim? = none }

var chosen_slot = 0
pub var grip = Grip {}
pub live pose = @grip.pose

// A finger can't hover and hides what's under it, so it only aims, and a button lays the piece.
pub var is_by_touch = false

// The hand shrinks toward the end of a game, and may lose the slot that was chosen.
pub live slot = min(@chosen_slot, play.game.hand.size - 1)
pub live piece: Piece? = play.game.hand.get(@slot)

live placement = if @piece is some(piece) and @grip.aim is some(aim) {
  some(centered_on(aim, piece, @pose))
} else {
  none
}

// The edges that the piece would cover, if it's over the map.
pub live sections = if @placement is some(placement) { @piece?.sections(placement) } else { none }

// What would come of laying the piece where it is: the new highland, or else who'd have no water.
data Trial { outcome: Highland? = none, thirsty: List<Resident> = [] }

live trial = if @placement is some(placement) { try_out(placement) } else { Trial {} }
pub live outcome = @trial.outcome
pub live thirsty = @trial.thirsty

fn try_out(where_to: Placement) -> Trial {
  Trial {
    outcome: play.game.try_laying(@slot, where_to) catch refusal {
      :thirsty(residents) = refusal else panic("a held piece is in the hand and on the map")
      return Trial { thirsty: residents }
    },
  }
}

fn centered_on(target: Aim, loose: Piece, turned: Pose) -> Placement {
  posed = loose.posed(turned)
  top_left = Corner {
    x: nearest_start(target.x, posed.width()),
    y: nearest_start(target.y, posed.height()),
  }

  loose.kept_on_map(Placement { top_left, pose: turned })
}

fn nearest_start(middle: F64, length: Int) -> Int {
  (middle - half(length)).round().to_int_clamped(0, columns)
}

fn half(length: Int) -> F64 { F64(length) / 2.0 }

pub fn choose(new_slot: Int) {
  if new_slot != @slot { @grip.pose = Pose {} }
  @chosen_slot = new_slot
}

pub fn choose_next() {
  if @piece is not none { choose((@slot + 1) % play.game.hand.size) }
}

pub fn turn() { @grip.pose = @pose.turned() }
pub fn flip() { @grip.pose = @pose.flipped() }
pub fn aim_at(target: Aim, by_touch: Bool) { (@grip.aim, @is_by_touch) = (target, by_touch) }
pub fn withdraw() { @grip.aim = none }
pub fn put_back(earlier: Grip) { @grip = earlier }

// Moves the piece one square, or brings it onto the middle of the map.
pub fn nudge(heading: Heading) {
  posed = @piece?.posed(@pose) else return
  if @placement is some(current) {
    corner = current.top_left.moved(heading)
    @grip.aim = Aim {
      x: F64(corner.x) + half(posed.width()),
      y: F64(corner.y) + half(posed.height()),
    }
  } else {
    @grip.aim = Aim { x: half(columns), y: half(rows) }
  }
}

// Any change to the game, even one from another tab, may put a different piece in the player's
// hand.
task hold_afresh {
  restart on play.game

  @grip = Grip {}
}

// A piece that's refused stays where it's aimed, and the advice under the map says why.
pub fn lay() {
  where_to = @placement else return
  play.make_move(:lay(@slot, where_to)) catch _ { return }
}

pub fn discard() {
  if @piece is not none { play.make_move(:discard(@slot)) }
}
