// Dragging and tapping the word, or the yardstick.
import ../picture/canvas { Point }
import ../rules/grid { Square }
import ../rules/pose { End, Swing }
import ./complaints
import ./game
import ./gestures { Cargo }
import ./hands
import ./measuring
import ./remarks

pub type Grip = letter(Int) | mover(End)

// `id` is the finger that's dragging, and `square` is the last one that it was over.
data Drag { id: Int, grip: Grip, square: Square, has_moved: Bool = false }

var drag: Drag? = none

// An aim lapses as soon as the word moves or changes, which a key can make it do at any time.
data Aim { swing: Swing, cargo: Cargo }

var latest_aim: Aim? = none

// The swing that the player is about to make, which is drawn as a ghost.
pub live aim: Swing? = if @latest_aim is some(latest) and latest == aim_for(latest.swing) {
  latest.swing
} else {
  none
}

fn aim_for(swing: Swing?) -> Aim? { Aim { swing: try swing, cargo: try hands.cargo } }

pub fn grab(grip: Grip, id: Int) {
  if @drag is some(held) and held.id != id { return }
  cargo = hands.cargo else return
  square = match grip {
    :letter(at) => cargo.squares[at]
    :mover(end) => gestures.tip(cargo.squares, end)
  }

  @drag = Drag { id, grip, square }
  @latest_aim = none
}

pub fn move_to(point: Point, id: Int) {
  trip = game.trip else return
  cargo = hands.cargo else return
  edit held = @drag else return
  if held.id != id { return }
  match held.grip {
    :mover(end) => @latest_aim = aim_for(gestures.swing_toward(trip.job.hallway, cargo, end, point))
    :letter(at) => if point.square() != held.square {
      held.square = point.square()
      held.has_moved = true
      pull(at, point.square())
    }
  }
}

// Slides the word until the letter is on the target, or can get no closer.
fn pull(at: Int, target: Square) {
  loop {
    trip = game.trip else return
    if trip.is_delivered() { return }
    cargo = hands.cargo else return
    wanted = gestures.slides_toward(cargo.squares[at], target)
    direction = wanted.first_where(way => cargo.has_room(trip.job.hallway, :slide(way))) else {
      // Trying it anyway shows what's in the way.
      return hands.carry(:slide(wanted.first() else return))
    }

    hands.carry(:slide(direction))
  }
}

pub fn release(id: Int) {
  held = copy @drag else return
  if held.id != id { return }
  match held.grip {
    :letter(at) => if not held.has_moved { hands.tap(at) }
    :mover(end) => if @aim is some(swing) {
      hands.carry(:swing(swing))
    } else {
      complaints.say(remarks.on_being_tugged(end, measuring.is_out))
    }
  }

  cancel()
}

pub fn cancel() {
  @drag = none
  @latest_aim = none
}

// For a pointer or a focus that's resting on a handle.
pub fn aim_at(swing: Swing?) {
  if @drag is none { @latest_aim = aim_for(swing) }
}
