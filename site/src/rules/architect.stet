// Lays out an empty hallway at random: a few straight corridors, a landing at each corner, and a
// flight of stairs at the end.
import random { Rng }
import ./grid { Direction, Square, Turn }
import ./hallway { Ground, Hallway, Plan }

// A larger hallway would have squares too small for a finger.
const most_columns = 15
const most_rows = 11

// Returns none if the hallway runs into itself or comes out too large.
pub fn lay_out(edit rng: Rng, word: Str, corners: Int) -> Plan? {
  door = Square { x: 0, y: 0 }
  var heading = Direction.all[rng.below(4)]
  entrance = Room.between(door, door.toward(heading, word.size - 1))
  var here = door.toward(heading, word.size - rng.below(2))
  var rooms: List<Room> = [corridor(edit rng, door, here, heading)]
  for corner in 1..=corners {
    rooms.push(landing(edit rng, here))
    heading = heading.turned(if rng.chance(0.5) { Turn.clockwise } else { :counterclockwise })
    if corner == corners { break }
    next = here.toward(heading, rng.between(4, 7))
    rooms.push(corridor(edit rng, here, next, heading))
    here = next
  }

  while rooms.any(room => room.has(here)) { here = here.toward(heading) }
  rooms.push(Room.between(here, here.toward(heading, word.size - 1)))
  if runs_into_itself(rooms) { return none }
  plan = draw(rooms, entrance, word)
  if plan.hallway.width() <= most_columns and plan.hallway.height() <= most_rows {
    plan
  } else {
    none
  }
}

fn corridor(edit rng: Rng, from: Square, to: Square, heading: Direction) -> Room {
  Room.between(
    from.toward(heading.turned(:clockwise), rng.below(2)),
    to.toward(heading.turned(:counterclockwise), rng.below(2)),
  )
}

fn landing(edit rng: Rng, corner: Square) -> Room {
  Room {
    left: corner.x - rng.between(1, 2),
    top: corner.y - rng.between(1, 2),
    right: corner.x + rng.between(1, 2),
    bottom: corner.y + rng.between(1, 2),
  }
}

// A room may meet the two that come before it. Meeting an earlier one would make a short cut.
fn runs_into_itself(rooms: [Room]) -> Bool {
  any later in 3..rooms.size {
    rooms[..later - 2].any(earlier => earlier.meets(rooms[later]))
  }
}

// The last room is the stairs.
fn draw(rooms: [Room], entrance: Room, word: Str) -> Plan {
  var bounds = entrance
  for room in rooms { bounds = bounds.joined(room) }

  var plan = Plan { hallway: Hallway { rows: [] }, word, squares: [] }
  for y in 0..=bounds.bottom - bounds.top {
    var row = List<Ground>()
    for x in 0..=bounds.right - bounds.left {
      square = Square { x: bounds.left + x, y: bounds.top + y }
      row.push(ground_at(rooms, square))
      if entrance.has(square) { plan.squares.push(Square { x, y }) }
    }

    plan.hallway.rows.push(row)
  }

  plan
}

fn ground_at(rooms: [Room], square: Square) -> Ground {
  index = rooms.find_where(room => room.has(square)) else return :wall
  if index == rooms.size - 1 { :stairs } else { :floor }
}

// A rectangle of squares, including those on its edges.
data Room { left: Int, top: Int, right: Int, bottom: Int }

fn Room.between(a: Square, b: Square) -> Room {
  Room { left: min(a.x, b.x), top: min(a.y, b.y), right: max(a.x, b.x), bottom: max(a.y, b.y) }
}

fn Room.has(self, square: Square) -> Bool {
  @left <= square.x <= @right and @top <= square.y <= @bottom
}

// Whether there's no wall between the two.
fn Room.meets(self, other: Room) -> Bool {
  @left <= other.right + 1
    and other.left <= @right + 1
    and @top <= other.bottom + 1
    and other.top <= @bottom + 1
}

fn Room.joined(self, other: Room) -> Room {
  Room {
    left: min(@left, other.left),
    top: min(@top, other.top),
    right: max(@right, other.right),
    bottom: max(@bottom, other.bottom),
  }
}
