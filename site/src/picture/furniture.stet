// The things that people leave in hallways. They all get in the way alike.
import ../rules/grid { Square }
import ./canvas { middle_of }

pub table Piece | label: Str {
  plant         | "the fern"
  box           | "that box"
  armchair      | "the armchair"
  cat           | "the cat"
  side_table    | "the side table"
}

// No two squares that are side by side get the same piece.
pub fn piece_on(square: Square) -> Piece {
  Piece.all[(square.x + 2 * square.y).floor_mod(Piece.all.size)]
}

pub view Furniture(square: Square) {
  // Nothing is put down quite straight.
  live degrees = (square.x * 7 + square.y * 13) % 19 - 9 + (square.x + square.y * 3) % 4 * 90

  <g class="furniture" transform={middle_of(square).translation()}>
    <rect class="shade" x="-27" y="-26" width="54" height="55" rx="16"/>
    <g transform="rotate({@degrees})">
      match piece_on(square) {
        :plant => <Plant/>
        :box => <CardboardBox/>
        :armchair => <Armchair/>
        :cat => <Cat/>
        :side_table => <SideTable/>
      }
    </g>
  </g>
}

view Plant() {
  <circle r="18" fill="#b8592f" stroke="#7d3718" stroke-width="2"/>
  for leaf in 0..9 {
    <path
      d="M 0 0 q 13 -11 28 0 q -15 11 -28 0"
      transform="rotate({leaf * 40})"
      fill={if leaf % 2 == 0 { "#3f8a4c" } else { "#2c6e3d" }}
    />
  }
  for leaf in 0..5 {
    <path d="M 0 0 q 8 -8 18 0 q -10 8 -18 0" transform="rotate({leaf * 72 + 20})" fill="#6db866"/>
  }
}

view CardboardBox() {
  <rect
    x="-23"
    y="-23"
    width="46"
    height="46"
    rx="2"
    fill="#9c6a3a"
    stroke="#5e3c1c"
    stroke-width="2"
  />
  <rect x="-5" y="-23" width="10" height="46" fill="#c79c62"/>
  <path d="M 0 -23 v 46" stroke="#5e3c1c"/>
  <rect x="9" y="6" width="10" height="13" fill="#f3ead6"/>
}

view Armchair() {
  <g fill="#4d6a96" stroke="#2b3f60" stroke-width="2">
    <rect x="-16" y="-16" width="32" height="39" rx="5" fill="#6d8bb8"/>
    <rect x="-24" y="-18" width="10" height="39" rx="5"/>
    <rect x="14" y="-18" width="10" height="39" rx="5"/>
    <rect x="-22" y="-24" width="44" height="13" rx="6"/>
  </g>
}

view Cat() {
  <circle r="24" fill="#8a5c8f" stroke="#583560" stroke-width="2"/>
  <g fill="#3a3740">
    <ellipse cx="1" cy="1" rx="17" ry="14"/>
    <circle cx="-9" cy="-6" r="10" fill="#4c4954"/>
    <path d="M -19 -9 l -1 -11 l 9 4 z M -7 -15 l 8 -5 l 0 11 z" fill="#4c4954"/>
  </g>
  <path
    d="M 15 6 q -6 16 -26 8"
    fill="none"
    stroke="#ece6da"
    stroke-width="5"
    stroke-linecap="round"
  />
  <path d="M -15 -5 q 2 2 4 0 M -7 -6 q 2 2 4 0" fill="none" stroke="#ece6da" stroke-width="1.3"/>
}

view SideTable() {
  <circle r="24" fill="#6b4226" stroke="#3f2412" stroke-width="2"/>
  <rect x="-16" y="-11" width="15" height="21" rx="1" fill="#4f9088" transform="rotate(-12)"/>
  <circle cx="10" cy="4" r="8" fill="#f3ead6"/>
  <circle cx="10" cy="4" r="4" fill="#8a5427"/>
}
