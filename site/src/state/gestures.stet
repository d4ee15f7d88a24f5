// Works out what a drag means, from where the pointer is in the drawing.
import ../picture/canvas { Point, middle_of, unit }
import ../rules/grid { Direction, Square }
import ../rules/hallway { Hallway }
import ../rules/load { Load }
import ../rules/pose { Carry, End, Swing }
import ../rules/words

// All that the controls need to know of the word or the yardstick that's being carried.
pub data Cargo { squares: List<Square>, hinges: List<Int>, word: Text? = none }

pub fn Cargo.of_word(load: Load) -> Cargo {
  Cargo { squares: load.squares, hinges: words.hinges(load.word), word: load.word }
}

pub fn Cargo.has_room(self, hallway: Hallway, carry: Carry) -> Bool {
  pose.obstacle(hallway, @squares, carry) is none
}

// A swing, and the square that the end of the word would land on.
pub data Reach { key swing: Swing, landing: Square, is_clear: Bool }

pub fn tip(squares: [Square], end: End) -> Square {
  squares[if end == :first { 0 } else { squares.size - 1 }]
}

pub fn reaches(hallway: Hallway, cargo: Cargo) -> List<Reach> {
  pose.swings(cargo.hinges).map(swing => Reach {
    swing,
    landing: tip(pose.moved(cargo.squares, :swing(swing)), swing.end),
    is_clear: cargo.has_room(hallway, :swing(swing)),
  })
}

// The swing that takes a mover nearest to the pointer, or none if they're nearest where they are.
pub fn swing_toward(hallway: Hallway, cargo: Cargo, end: End, pointer: Point) -> Swing? {
  choices = reaches(hallway, cargo).filter(reach => reach.swing.end == end)
  nearest = try choices.min_by(reach => miss(reach, pointer))
  to_landing = pointer.distance_to(middle_of(nearest.landing))
  if to_landing < pointer.distance_to(middle_of(tip(cargo.squares, end))) {
    nearest.swing
  } else {
    none
  }
}

// A blocked swing has to be aimed at more exactly, so that a clear one wins when it's close.
fn miss(reach: Reach, pointer: Point) -> Int {
  handicap = if reach.is_clear { 0.0 } else { unit / 2.0 }
  (pointer.distance_to(middle_of(reach.landing)) + handicap).to_int_clamped(0, 100_000)
}

// The slides that would bring one square closer to another, with the more direct one first.
pub fn slides_toward(from: Square, to: Square) -> List<Direction> {
  Direction.all
    .filter(direction => gain(from, to, direction) > 0)
    .sorted_by(direction => -gain(from, to, direction))
}

fn gain(from: Square, to: Square, direction: Direction) -> Int {
  (to.x - from.x) * direction.dx + (to.y - from.y) * direction.dy
}
