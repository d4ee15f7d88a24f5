// The coordinates of the drawing, in which the middle of the top left square is the origin.
import math { tau }
import ../rules/grid { Square }
import ../rules/hallway { Hallway }

// The side of a square.
pub const unit = 60.0

// From the middle of an outer square to the edge of the drawing.
const margin = 60.0

pub data Point { x: F64, y: F64 }

pub fn middle_of(square: Square) -> Point {
  Point { x: F64(square.x) * unit, y: F64(square.y) * unit }
}

pub fn Point.square(self) -> Square {
  Square {
    x: (@x / unit).round().to_int_clamped(-99, 99),
    y: (@y / unit).round().to_int_clamped(-99, 99),
  }
}

pub fn Point.distance_to(self, other: Point) -> F64 { (@x - other.x).hypot(@y - other.y) }

pub fn Point.degrees_to(self, other: Point) -> F64 {
  (other.y - @y).atan2(other.x - @x) * 360.0 / tau
}

// The point that's this fraction of the way to another.
pub fn Point.toward(self, other: Point, fraction: F64) -> Point {
  Point { x: @x + (other.x - @x) * fraction, y: @y + (other.y - @y) * fraction }
}

// A positive number of quarter turns is clockwise.
pub fn Point.turned(self, around: Point, quarters: F64) -> Point {
  (sine, cosine) = ((quarters * tau / 4.0).sin(), (quarters * tau / 4.0).cos())
  (dx, dy) = (@x - around.x, @y - around.y)
  Point { x: around.x + dx * cosine - dy * sine, y: around.y + dx * sine + dy * cosine }
}

// As a path or a transform has it. Adding zero keeps "-0.0" out of the text.
pub fn Point.text(self) -> Text { "{@x.round() + 0.0} {@y.round() + 0.0}" }

pub fn Point.translation(self) -> Text { "translate({@text()})" }

pub fn line_through(points: [Point]) -> Text {
  "M " + points.map(point => point.text()).join(" L ")
}

fn size_of(hallway: Hallway) -> (F64, F64) {
  (F64(hallway.width() - 1) * unit + 2.0 * margin, F64(hallway.height() - 1) * unit + 2.0 * margin)
}

pub fn view_box(hallway: Hallway) -> Text {
  (width, height) = size_of(hallway)
  "{-margin} {-margin} {width} {height}"
}

// The drawing is as large as will fit in its element, and is centered there.
pub fn under_pointer(hallway: Hallway, event: PointerEvent) -> Point {
  (width, height) = size_of(hallway)
  scale = max(width / event.width, height / event.height)
  Point {
    x: (event.x - event.width / 2.0) * scale + width / 2.0 - margin,
    y: (event.y - event.height / 2.0) * scale + height / 2.0 - margin,
  }
}
