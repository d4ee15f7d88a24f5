// Where to draw the letters, at rest or partway through a move.
import ../rules/grid { Square, Turn }
import ../rules/journey { Journey, Step }
import ../rules/load { Load, Move }
import ./canvas { Point, middle_of }

// A trail has this many points for each swing, so that it looks round.
const strides_per_swing = 16

pub data Sprite { word: Text, points: List<Point> }

pub fn at_rest(load: Load) -> Sprite {
  Sprite { word: load.word, points: load.squares.map(middle_of) }
}

pub fn without_letters(squares: [Square]) -> Sprite {
  Sprite { word: "", points: squares.map(middle_of) }
}

pub fn during(step: Step, progress: F64) -> Sprite {
  partway(at_rest(step.before), step.move, progress)
}

// `progress` runs from 0 to 1.
pub fn partway(before: Sprite, move: Move, progress: F64) -> Sprite {
  var sprite = before
  match move {
    :respell(word) => if progress >= 0.5 { sprite.word = word }
    :carry(:slide(direction)) => for at, point in before.points {
      sprite.points[at] = point.toward(middle_of(point.square().toward(direction)), progress)
    }
    :carry(:swing(swing)) => {
      hinge = before.points[swing.hinge]
      angle = quarters(swing.turn) * eased(progress)
      for at in 0..sprite.points.size {
        if swing.moves(at) { sprite.points[at] = sprite.points[at].turned(hinge, angle) }
      }
    }
  }

  sprite
}

pub fn quarters(turn: Turn) -> F64 {
  if turn == :clockwise { 1.0 } else { -1.0 }
}

fn eased(progress: F64) -> F64 { progress * progress * (3.0 - 2.0 * progress) }

// `playhead` counts the moves made, with a fraction for one that's under way.
pub fn along(trip: Journey, playhead: F64) -> Sprite {
  index = playhead.floor().to_int_clamped(0, trip.moves.size)
  if index == trip.moves.size { return at_rest(trip.load()) }
  during(trip.step(index), playhead - F64(index))
}

// The way that one letter has come so far.
pub fn trail(trip: Journey, at: Int, playhead: F64) -> List<Point> {
  var points: List<Point> = [middle_of(trip.job.start.squares[at])]
  for index, move in trip.moves {
    covered = min(playhead - F64(index), 1.0)
    if covered <= 0.0 { break }
    strides = if move is :carry(:swing(_)) { strides_per_swing } else { 1 }
    step = trip.step(index)
    for stride in 1..=strides {
      points.push(during(step, covered * F64(stride) / F64(strides)).points[at])
    }
  }

  points
}
