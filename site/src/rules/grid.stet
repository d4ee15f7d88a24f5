// Squares, directions and quarter turns. As on the screen, y grows downward.

pub data Square { x: Int, y: Int }

pub table Direction | dx: Int | dy: Int {
  up                | 0       | -1
  right             | 1       | 0
  down              | 0       | 1
  left              | -1      | 0
}

pub type Turn = clockwise | counterclockwise

pub table Direction.turned(self, turn: Turn) -> Direction {
  :up    | :clockwise        => :right
  :right | :clockwise        => :down
  :down  | :clockwise        => :left
  :left  | :clockwise        => :up
  :up    | :counterclockwise => :left
  :right | :counterclockwise => :up
  :down  | :counterclockwise => :right
  :left  | :counterclockwise => :down
}

pub fn Square.toward(self, direction: Direction, distance: Int = 1) -> Square {
  Square { x: @x + direction.dx * distance, y: @y + direction.dy * distance }
}

pub fn Square.touches(self, other: Square) -> Bool {
  (@x - other.x).abs() + (@y - other.y).abs() == 1
}

// Where this square ends up after a quarter turn around another.
pub fn Square.turned(self, around: Square, turn: Turn) -> Square {
  (dx, dy) = (@x - around.x, @y - around.y)
  match turn {
    :clockwise => Square { x: around.x - dy, y: around.y + dx }
    :counterclockwise => Square { x: around.x + dy, y: around.y - dx }
  }
}

// The squares that this one's middle passes through in a quarter turn around another.
pub fn Square.arc(self, around: Square, turn: Turn) -> List<Square> {
  // A turn and the turn that undoes it share one arc, so whatever is swung can be swung back.
  start = if turn == :clockwise { self } else { @turned(around, turn) }
  (x, y) = (start.x - around.x, start.y - around.y)
  reach = x.abs() + y.abs()
  var crossed = List<Square>()
  for dy in -reach..=reach {
    for dx in -reach..=reach {
      is_in_quarter = dx * x + dy * y >= 0 and dy * x - dx * y >= 0
      if is_in_quarter and circle_crosses(x * x + y * y, dx, dy) {
        crossed.push(Square { x: around.x + dx, y: around.y + dy })
      }
    }
  }

  crossed
}

// Whether a circle around the origin runs between the nearest and the farthest point of the square
// at (x, y). Lengths are doubled here, to keep the square's edges on whole numbers.
fn circle_crosses(radius_squared: Int, x: Int, y: Int) -> Bool {
  (near_x, near_y) = (max(2 * x.abs() - 1, 0), max(2 * y.abs() - 1, 0))
  (far_x, far_y) = (2 * x.abs() + 1, 2 * y.abs() + 1)
  near_x * near_x + near_y * near_y < 4 * radius_squared < far_x * far_x + far_y * far_y
}
