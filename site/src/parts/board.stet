// The hallway while it's being played.
import ../picture/canvas { Point, middle_of }
import ../picture/folding_rule { FoldingRule }
import ../picture/motion
import ../picture/scenery { Scenery }
import ../picture/word { Word }
import ../rules/journey { Journey }
import ../rules/pose { Swing }
import ../state/complaints
import ../state/gestures { Cargo }
import ../state/hands
import ../state/hints
import ../state/measuring
import ../state/picking
import ../state/pointer { Grip }
import ../state/stage
import ./handles { Ghost, Handle, Knobs, Margins, Tracks }

pub view Board(trip: Journey) {
  live hallway = trip.job.hallway
  live load = trip.load()
  live sprite = stage.sprite else motion.at_rest(@load)
  live aim: Swing? = pointer.aim
    else if hints.move is some(:carry(:swing(swing))) { swing } else { none }
  live is_waiting = stage.is_still and not trip.is_delivered()
  live offered: List<Handle> = if @is_waiting and hands.cargo is some(held) {
    handles.lay_out(@hallway, held)
  } else {
    []
  }

  // A drag that was going on when the last board went away never heard its end. Nor may one
  // that began on the yardstick go on to move the word.
  task forget_old_drag {
    restart on measuring.is_out

    pointer.cancel()
  }

  cargo = hands.cargo else return

  <svg
    class="board"
    viewBox={canvas.view_box(@hallway)}
    role="group"
    aria-label="The hallway"
    tabindex="-1"
    on.pointermove={pointer.move_to(canvas.under_pointer(@hallway, event), event.id)}
    on.pointerup={pointer.release(event.id)}
    on.pointercancel={pointer.cancel()}
  >
    <Scenery hallway={@hallway}/>
    if @is_waiting { <Tracks handles={@offered}/> }
    if @aim is some(swing) {
      <Ghost hallway={@hallway} cargo={cargo} swing={swing}/>
    }
    if measuring.stick is some(stick) {
      <Word word={@load.word} points={@load.squares.map(middle_of)} is_put_down={true}/>
      <FoldingRule
        points={stage.sprite?.points else stick.squares.map(middle_of)}
        marks={stick.marks}
        picked={picking.picked}
      />
    } else {
      <Word word={@sprite.word} points={@sprite.points} picked={picking.picked}/>
    }
    if @is_waiting { <Margins handles={@offered}/> }
    <Grips cargo={cargo}/>
    if @is_waiting { <Knobs handles={@offered}/> }
    if complaints.bump is some(bump) {
      <g class="bump" transform={middle_of(bump.square).translation()} key={bump.number}>
        <rect x="-28" y="-28" width="56" height="56" rx="10"/>
      </g>
    }
  </svg>
}

// Unseen circles over the movers and the letters, for the pointer to take hold of.
view Grips(cargo: Cargo) {
  live points = cargo.squares.map(middle_of)
  live last = @points.size - 1

  <GripCircle grip={:mover(:first)} at={@points[0].toward(@points[1], -0.8)}/>
  <GripCircle grip={:mover(:last)} at={@points[@last].toward(@points[@last - 1], -0.8)}/>
  for at, point in @points key at { <GripCircle grip={:letter(at)} at={point}/> }
}

view GripCircle(grip: Grip, at: Point) {
  <circle
    class="grip"
    cx={at.x}
    cy={at.y}
    r="32"
    on.pointerdown={if event.button == 0 { pointer.grab(grip, event.id) }}
    // With this, the circle keeps the pointer for the whole drag, and its moves bubble to the
    // board.
    on.pointermove={}
  />
}
