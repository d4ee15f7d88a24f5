// Where to draw the letters, at rest or partway through a move.
import ../rules/grid { Turn }
import ../rules/journey { Step }
import ../rules/load { Load }
import ./canvas { Point, middle_of }

pub data Sprite { word: Text, points: List<Point> }

pub fn at_rest(load: Load) -> Sprite {
  Sprite { word: load.word, points: load.squares.map(middle_of) }
}

// `progress` runs from 0 to 1.
pub fn during(step: Step, progress: F64) -> Sprite {
  var sprite = at_rest(step.before)
  match step.move {
    :respell(word) => if progress >= 0.5 { sprite.word = word }
    :carry(:slide(_)) => for at, square in step.after.squares {
      sprite.points[at] = sprite.points[at].toward(middle_of(square), progress)
    }
    :carry(:swing(swing)) => {
      hinge = middle_of(step.before.squares[swing.hinge])
      angle = quarters(swing.turn) * eased(progress)
      for at in 0..sprite.points.size {
        if swing.moves(at) { sprite.points[at] = sprite.points[at].turned(hinge, angle) }
      }
    }
  }

  sprite
}

pub fn quarters(turn: Turn) -> F64 {
  if turn == :clockwise { 1.0 } else { -1.0 }
}

fn eased(progress: F64) -> F64 { progress * progress * (3.0 - 2.0 * progress) }
