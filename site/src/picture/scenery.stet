// The hallway from above: its walls, floorboards, stairs and furniture.
import ../rules/grid { Square }
import ../rules/hallway { Hallway }
import ./canvas { middle_of, unit }
import ./furniture { Furniture }

pub view Scenery(hallway: Hallway) {
  live boards = hallway.squares_of(:floor) + hallway.squares_of(:furniture)
  live stairs = from_the_bottom(hallway)
  live rooms = outline(@boards + @stairs)

  <g aria-hidden="true">
    <Floorboards/>
    // The walls are a thick line around every square, of which the floor then covers the inside.
    <path class="wall-shadow" d={@rooms}/>
    <path class="wall" d={@rooms}/>
    <path class="skirting" d={@rooms}/>
    <path class="floor" fill="url(#floorboards)" d={outline(@boards)}/>
    <Stairs squares={@stairs}/>
    for square in hallway.squares_of(:furniture) key square {
      <Furniture square={square}/>
    }
  </g>
}

fn outline(squares: [Square]) -> Text {
  squares
    .map(square => "M {middle_of(square).text()} m -30 -30 h {unit} v {unit} h {-unit} z")
    .join(" ")
}

// Parquet, whose blocks also show where the squares are.
view Floorboards() {
  <defs>
    <pattern
      id="floorboards"
      x="-30"
      y="-30"
      width="120"
      height="120"
      patternUnits="userSpaceOnUse"
    >
      <rect class="wood" width="120" height="120"/>
      <path class="darker-wood" d="M 60 0 h 60 v 60 h -60 z M 0 60 h 60 v 60 h -60 z"/>
      <path
        class="grain"
        d="M 0 20 h 60 M 0 40 h 60 M 80 0 v 60 M 100 0 v 60 M 20 60 v 60 M 40 60 v 60 M 60 80 h 60 M 60 100 h 60"
      />
      <path
        class="seam"
        d="M 0 0 h 120 M 0 60 h 120 M 0 120 h 120 M 0 0 v 120 M 60 0 v 120 M 120 0 v 120"
      />
    </pattern>
  </defs>
}

// The bottom stair is the one that's beside the floor.
fn from_the_bottom(hallway: Hallway) -> List<Square> {
  stairs = hallway.squares_of(:stairs)
  first = stairs.first() else return []
  if hallway.squares_of(:floor).any(square => square.touches(first)) {
    stairs
  } else {
    stairs.reversed()
  }
}

view Stairs(squares: [Square]) {
  [bottom, .., top] = squares else return
  degrees = middle_of(bottom).degrees_to(middle_of(top))

  for i, square in squares key i {
    // Each stair is drawn as if it led to the right, and is lighter than the one below it.
    <g class="stair" transform="{middle_of(square).translation()} rotate({degrees})">
      <rect class="tread" x="-30" y="-30" width="60" height="60"/>
      <rect class="runner" x="-30" y="-21" width="60.5" height="42"/>
      <path class="riser" d="M -27 -30 v 60 M 3 -30 v 60"/>
      <path class="stair-rod" d="M -23 -24 v 48 M 7 -24 v 48"/>
      <rect
        class="gloom"
        x="-30"
        y="-30"
        width="60"
        height="60"
        opacity={0.3 * F64(squares.size - 1 - i) / F64(squares.size)}
      />
      if i == 0 { <path class="way-up" d="M 13 -9 l 9 9 l -9 9"/> }
    </g>
  }
  <text class="up" transform={middle_of(top).translation()}>"UP"</text>
}
