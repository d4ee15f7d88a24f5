// Where to draw the letters, at rest or partway through a move.
import ../rules/grid { Turn }
import ../rules/journey { Journey, Step }
import ../rules/load { Load }
import ./canvas { Point, middle_of }

// A trail has this many points for each move, so that a swing looks round.
const strides_per_move = 16

pub data Sprite { word: Text, points: List<Point> }

pub fn at_rest(load: Load) -> Sprite {
  Sprite { word: load.word, points: load.squares.map(middle_of) }
}

// `progress` runs from 0 to 1.
pub fn during(step: Step, progress: F64) -> Sprite {
  var sprite = at_rest(step.before)
  match step.move {
    :respell(word) => if progress >= 0.5 { sprite.word = word }
    :carry(:slide(_)) => for at, square in step.after.squares {
      sprite.points[at] = sprite.points[at].toward(middle_of(square), progress)
    }
    :carry(:swing(swing)) => {
      hinge = middle_of(step.before.squares[swing.hinge])
      angle = quarters(swing.turn) * eased(progress)
      for at in 0..sprite.points.size {
        if swing.moves(at) { sprite.points[at] = sprite.points[at].turned(hinge, angle) }
      }
    }
  }

  sprite
}

pub fn quarters(turn: Turn) -> F64 {
  if turn == :clockwise { 1.0 } else { -1.0 }
}

fn eased(progress: F64) -> F64 { progress * progress * (3.0 - 2.0 * progress) }

// `playhead` counts the moves made, with a fraction for one that's under way.
pub fn along(trip: Journey, playhead: F64) -> Sprite {
  index = playhead.floor().to_int_clamped(0, trip.moves.size)
  if index == trip.moves.size { return at_rest(trip.load()) }
  during(trip.step(index), playhead - F64(index))
}

// The whole way that one letter goes.
pub fn trail(trip: Journey, at: Int) -> List<Point> {
  List.filled_by(
    trip.moves.size * strides_per_move + 1,
    stride => along(trip, F64(stride) / F64(strides_per_move)).points[at],
  )
}

// The part of a trail that the playhead has covered.
pub fn so_far(whole: [Point], playhead: F64) -> [Point] {
  whole[..=(playhead * F64(strides_per_move)).floor().to_int_clamped(0, whole.size - 1)]
}
