// The round buttons on the floor, one wherever an end of the word can be swung to.
import ../picture/canvas { Point, middle_of }
import ../picture/motion
import ../rules/hallway { Hallway }
import ../rules/pose { Swing }
import ../state/gestures { Cargo, Reach }
import ../state/hands
import ../state/pointer
import ../state/remarks

// `track` is the path that leads to it from the end of the word.
pub data Handle { key swing: Swing, at: Point, label: Text, track: Text }

// There's one for each swing that's clear. The board draws them in three layers.
pub fn lay_out(hallway: Hallway, cargo: Cargo) -> List<Handle> {
  clear = gestures.reaches(hallway, cargo).filter(reach => reach.is_clear)
  clear.map(reach => Handle {
    swing: reach.swing,
    at: spread_out(reach, clear),
    label: label(cargo, reach.swing),
    track: track(cargo, reach.swing),
  })
}

pub view Knobs(handles: [Handle]) {
  <g class="handles">
    for handle in handles {
      <Knob swing={handle.swing} at={handle.at} label={handle.label}/>
    }
  </g>
}

// An unseen circle round each knob, for a press that just misses it. These have to lie under the
// knobs and the grips, or one could take a press that was on its neighbor.
pub view Margins(handles: [Handle]) {
  for handle in handles {
    <g transform={handle.at.translation()}>
      <circle
        class="margin"
        r="24"
        role="presentation"
        on.click={choose(handle.swing)}
        on.pointerenter={pointer.aim_at(handle.swing)}
        on.pointerleave={pointer.aim_at(none)}
      />
    </g>
  }
}

// The dotted lines that lead from the ends of the word to their handles.
pub view Tracks(handles: [Handle]) {
  for handle in handles {
    <path class="track {handle.swing.end.name}" d={handle.track}/>
  }
}

// Two swings may land on one square, and then their handles share it.
fn spread_out(reach: Reach, all: [Reach]) -> Point {
  middle = middle_of(reach.landing)
  sharing = all.filter(other => other.landing == reach.landing)
  if sharing.size < 2 { return middle }
  place = sharing.find(reach) else panic("a reach isn't among its own kind")
  Point { x: middle.x - 13.0, y: middle.y - 13.0 }.turned(
    middle,
    4.0 * F64(place) / F64(sharing.size),
  )
}

fn label(cargo: Cargo, swing: Swing) -> Text {
  around = "Swing {remarks.name_of(swing.end)} {swing.turn.name} around"
  word = cargo.word else return "{around} square {swing.hinge + 1}"
  "{around} letter {swing.hinge + 1}, {Char(word[swing.hinge])}"
}

// The quarter circle that the end of the word follows.
fn track(cargo: Cargo, swing: Swing) -> Text {
  tip = middle_of(gestures.tip(cargo.squares, swing.end))
  hinge = middle_of(cargo.squares[swing.hinge])
  radius = tip.distance_to(hinge).round()
  landing = tip.turned(hinge, motion.quarters(swing.turn))
  "M {tip.text()} A {radius} {radius} 0 0 {if swing.turn == :clockwise { 1 } else { 0 }} {landing.text()}"
}

fn choose(swing: Swing) {
  pointer.aim_at(none)
  hands.carry(:swing(swing))
}

view Knob(swing: Swing, at: Point, label: Str) {
  <g
    class="handle {swing.end.name}"
    transform={at.translation()}
    role="button"
    tabindex="0"
    aria-label={label}
    on.click={choose(swing)}
    on.keydown.enter={choose(swing)}
    on.keydown.space.prevent={choose(swing)}
    on.pointerenter={pointer.aim_at(swing)}
    on.pointerleave={pointer.aim_at(none)}
    on.focus={pointer.aim_at(swing)}
    on.blur={pointer.aim_at(none)}
  >
    <g class="handle-face">
      <circle class="focus-ring" r="24"/>
      <circle class="knob" r="17"/>
      <path
        class="arrow"
        transform="scale({motion.quarters(swing.turn)} 1)"
        d="M 7 5 A 8.5 8.5 0 1 1 7.5 -4 M 8.5 -10 v 6.5 h -6.5"
      />
    </g>
  </g>
}

// Where a swing would leave the letters, and any wall that they'd hit on the way.
pub view Ghost(hallway: Hallway, cargo: Cargo, swing: Swing) {
  live squares = pose.moved(cargo.squares, :swing(swing))
  live obstacle = pose.obstacle(hallway, cargo.squares, :swing(swing))

  <g class="ghost-word" class.blocked={@obstacle is not none} aria-hidden="true">
    <path
      class="sweep"
      d="{track(cargo, swing)} L {middle_of(cargo.squares[swing.hinge]).text()} Z"
    />
    for at, square in @squares key at {
      if not swing.moves(at) { continue }
      <g transform={middle_of(square).translation()}>
        <rect x="-24" y="-24" width="48" height="48" rx="6"/>
        if cargo.word is some(word) { <text>"{Char(word[at])}"</text> }
      </g>
    }
    if @obstacle is some(found) {
      <path
        class="cross"
        transform={middle_of(found.square()).translation()}
        d="M -15 -15 l 30 30 m 0 -30 l -30 30"
      />
    }
  </g>
}
