import math { tau }
import ./words

// No letter is farther than this from a hinge, since a hinge is never at the end of a word.
const longest_arm = words.longest - 2

const hinge = Square { x: 10, y: 20 }

expect Square { x: 12, y: 20 }.turned(hinge, :clockwise) == Square { x: 10, y: 22 }
expect Square { x: 12, y: 20 }.turned(hinge, :counterclockwise) == Square { x: 10, y: 18 }

test "a direction turns the same way as a square does" (direction: Direction, turn: Turn) {
  expect hinge.toward(direction).turned(hinge, turn) == hinge.toward(direction.turned(turn))
}

test "an arc has just the squares that a finely traced quarter circle visits" {
  (x, y) = (each(-longest_arm..=longest_arm), each(-longest_arm..=longest_arm))
  turn = each(Turn.clockwise, Turn.counterclockwise)
  if not (1 <= x.abs() + y.abs() <= longest_arm) { return }

  var visited = Set<Square>()
  for step in 0..=1000 {
    angle = F64(if turn == :clockwise { step } else { -step }) * tau / 4000.0
    dx = (F64(x) * angle.cos() - F64(y) * angle.sin()).round().to_int_clamped(-9, 9)
    dy = (F64(x) * angle.sin() + F64(y) * angle.cos()).round().to_int_clamped(-9, 9)
    visited.add(Square { x: hinge.x + dx, y: hinge.y + dy })
  }

  expect Set.of(Square { x: hinge.x + x, y: hinge.y + y }.arc(hinge, turn)) == visited
}
