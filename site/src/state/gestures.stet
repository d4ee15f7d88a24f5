// Works out what a drag means, from where the pointer is in the drawing.
import ../picture/canvas { Point, middle_of, unit }
import ../rules/grid { Direction, Square }
import ../rules/hallway { Hallway }
import ../rules/load { Load }
import ../rules/pose { End, Swing }
import ../rules/words

// A swing, and the square that the end of the word would land on.
pub data Reach { key swing: Swing, landing: Square, is_clear: Bool }

pub fn tip(squares: [Square], end: End) -> Square {
  squares[if end == :first { 0 } else { squares.size - 1 }]
}

pub fn reaches(hallway: Hallway, load: Load) -> List<Reach> {
  pose.swings(words.hinges(load.word)).map(swing => Reach {
    swing,
    landing: tip(pose.moved(load.squares, :swing(swing)), swing.end),
    is_clear: load.refusal(hallway, :carry(:swing(swing))) is none,
  })
}

// The swing that takes a mover nearest to the pointer, or none if they're nearest where they are.
pub fn swing_toward(hallway: Hallway, load: Load, end: End, pointer: Point) -> Swing? {
  choices = reaches(hallway, load).filter(reach => reach.swing.end == end)
  nearest = try choices.min_by(reach => miss(reach, pointer))
  to_landing = pointer.distance_to(middle_of(nearest.landing))
  if to_landing < pointer.distance_to(middle_of(tip(load.squares, end))) {
    nearest.swing
  } else {
    none
  }
}

// A blocked swing has to be aimed at more exactly, so that a clear one wins when it's close.
fn miss(reach: Reach, pointer: Point) -> Int {
  handicap = if reach.is_clear { 0.0 } else { unit / 2.0 }
  (pointer.distance_to(middle_of(reach.landing)) + handicap).to_int_clamped(0, 100_000)
}

// The slides that would bring one square closer to another, with the more direct one first.
pub fn slides_toward(from: Square, to: Square) -> List<Direction> {
  Direction.all
    .filter(direction => gain(from, to, direction) > 0)
    .sorted_by(direction => -gain(from, to, direction))
}

fn gain(from: Square, to: Square, direction: Direction) -> Int {
  (to.x - from.x) * direction.dx + (to.y - from.y) * direction.dy
}
