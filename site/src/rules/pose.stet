// How a row of letters lies on the floor and moves, whatever it spells. A pose is the square of
// each letter, from the first to the last.
import ./grid { Direction, Square, Turn }
import ./hallway { Hallway }

pub type End = first | last

// A quarter turn of all the letters between a hinge and one end.
pub data Swing { hinge: Int, end: End, turn: Turn }

pub type Carry = slide(Direction) | swing(Swing)

pub type Obstacle = wall(Square) | furniture(Square) | itself(Square)

pub fn Obstacle.square(self) -> Square {
  match self {
    :wall(square) | :furniture(square) | :itself(square) => square
  }
}

pub fn Swing.moves(self, at: Int) -> Bool {
  if @end == :first { at < @hinge } else { at > @hinge }
}

pub fn is_bent_at(pose: [Square], at: Int) -> Bool {
  0 < at < pose.size - 1 and pose[at - 1].x != pose[at + 1].x and pose[at - 1].y != pose[at + 1].y
}

// The positions between the two ends that pass a test, in order.
pub fn inner_where(pose: [Square], is_wanted: fn(Int) -> Bool) -> List<Int> {
  var found = List<Int>()
  for at in 1..pose.size - 1 {
    if is_wanted(at) { found.push(at) }
  }

  found
}

// Each letter is beside the one before it.
pub fn is_joined(pose: [Square]) -> Bool {
  every at in 1..pose.size { pose[at - 1].touches(pose[at]) }
}

// Each letter has a square of the floor or the stairs to itself.
pub fn fits(hallway: Hallway, pose: [Square]) -> Bool {
  every at in 0..pose.size {
    hallway.at(pose[at]).holds_a_letter and every earlier in 0..at { pose[earlier] != pose[at] }
  }
}

pub fn is_on_stairs(hallway: Hallway, pose: [Square]) -> Bool {
  pose.all(square => hallway.at(square) == :stairs)
}

// Where a carry would put the letters if nothing were in the way.
pub fn moved(pose: [Square], carry: Carry) -> List<Square> {
  require if carry is :swing(swing) { 0 <= swing.hinge < pose.size }

  match carry {
    :slide(direction) => pose.map(square => square.toward(direction))
    :swing(swing) => List.filled_by(pose.size, at => swung(pose, swing, at))
  }
}

fn swung(pose: [Square], swing: Swing, at: Int) -> Square {
  if swing.moves(at) { pose[at].turned(pose[swing.hinge], swing.turn) } else { pose[at] }
}

// Returns something that stops a carry, or none if the way is clear.
pub fn obstacle(hallway: Hallway, pose: [Square], carry: Carry) -> Obstacle? {
  claim (result is none) == is_clear(hallway, pose, carry)

  if obstacle_under(hallway, moved(pose, carry)) is some(found) { return found }
  if carry is :swing(swing) { :wall(try wall_in_swing(hallway, pose, swing)) } else { none }
}

// The letters fit where they land, and none of them meets a wall on its way there. Nothing else
// stops a swing, so it can pass over furniture and over the rest of the word.
pub spec fn is_clear(hallway: Hallway, pose: [Square], carry: Carry) -> Bool {
  fits(hallway, moved(pose, carry))
    and if carry is :swing(swing) { misses_walls(hallway, pose, swing) } else { true }
}

spec fn misses_walls(hallway: Hallway, pose: [Square], swing: Swing) -> Bool {
  every at in 0..pose.size {
    if swing.moves(at) {
      every crossed in pose[at].arc(pose[swing.hinge], swing.turn) { hallway.at(crossed) != :wall }
    }
  }
}

fn obstacle_under(hallway: Hallway, pose: [Square]) -> Obstacle? {
  claim (result is none) == fits(hallway, pose)

  for at, square in pose {
    match hallway.at(square) {
      :wall => return :wall(square)
      :furniture => return :furniture(square)
      :floor | :stairs => if pose[..at].has(square) { return :itself(square) }
    }
  }

  none
}

fn wall_in_swing(hallway: Hallway, pose: [Square], swing: Swing) -> Square? {
  claim (result is none) == misses_walls(hallway, pose, swing)

  for at, square in pose {
    if not swing.moves(at) { continue }
    for crossed in square.arc(pose[swing.hinge], swing.turn) {
      if hallway.at(crossed) == :wall { return crossed }
    }
  }

  none
}

// Every slide, and every swing at these hinges.
pub fn carries(hinges: [Int]) -> List<Carry> {
  claim every direction: Direction { result.has(:slide(direction)) }
  claim every swing: Swing {
    if hinges.has(swing.hinge) { result.has(:swing(swing)) }
  }

  Direction.all.map(direction => Carry.slide(direction))
    + swings(hinges).map(swing => Carry.swing(swing))
}

pub fn swings(hinges: [Int]) -> List<Swing> {
  claim every swing: Swing { result.has(swing) == hinges.has(swing.hinge) }

  var all = List<Swing>()
  for hinge in hinges {
    all.push(Swing { hinge, end: :first, turn: :counterclockwise })
    all.push(Swing { hinge, end: :first, turn: :clockwise })
    all.push(Swing { hinge, end: :last, turn: :counterclockwise })
    all.push(Swing { hinge, end: :last, turn: :clockwise })
  }

  all
}
