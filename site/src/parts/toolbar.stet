// The buttons under the hallway, during play and during the replay.
import icons { Icon }
import ../rules/grid { Direction }
import ../rules/journey { Journey }
import ../state/game
import ../state/hands
import ../state/hints
import ../state/measuring
import ../state/replay
import ./hint_button { HintButton }

pub view Toolbar(trip: Journey) {
  <div class="toolbar for-play">
    <div class="group" role="group" aria-label="Slide">
      <SlideButton direction={:left}><Icon name={icons.arrow_left}/></SlideButton>
      <SlideButton direction={:up}><Icon name={icons.arrow_up}/></SlideButton>
      <SlideButton direction={:down}><Icon name={icons.arrow_down}/></SlideButton>
      <SlideButton direction={:right}><Icon name={icons.arrow_right}/></SlideButton>
    </div>
    <div class="group">
      <button aria-label="Undo" disabled={not hands.can_undo} on.click={hands.undo()}>
        <Icon name={icons.undo_2}/><span class="wide-only">"Undo"</span>
      </button>
      <button
        aria-label="Start over"
        disabled={trip.moves.is_empty() or measuring.is_out}
        on.click={game.start_over()}
      >
        <Icon name={icons.skip_back}/><span class="wide-only">"Start over"</span>
      </button>
      <HintOrDoIt/>
    </div>
  </div>
}

view SlideButton(direction: Direction, children: view()) {
  <button
    class="icon"
    class.hinted={hints.move == :carry(:slide(direction))}
    aria-label="Slide {direction.name}"
    on.click={hands.carry(:slide(direction))}
  >
    children()
  </button>
}

view HintOrDoIt() {
  <HintButton
    gives={:next_move}
    class="hint"
    aria-label={if hints.move is none { "Hint" } else { "Do it" }}
    disabled={measuring.is_out}
    aria-busy={hints.ask.running}
  >
    if hints.move is none {
      <Icon name={icons.lightbulb}/><span class="wide-only">"Hint"</span>
    } else {
      <Icon name={icons.check}/><span class="wide-only">"Do it"</span>
    }
  </HintButton>
}

pub view ReplayToolbar(length: Int) {
  <div class="toolbar for-replay">
    <button
      class="icon"
      aria-label={if replay.is_playing { "Pause" } else { "Play" }}
      on.click={replay.toggle()}
    >
      if replay.is_playing { <Icon name={icons.pause}/> } else { <Icon name={icons.play}/> }
    </button>
    <input
      type="range"
      aria-label="Move"
      min="0"
      max={length}
      value={replay.moves_shown}
      on.input={replay.go_to(value)}
    />
    <span class="move-count">"Move {replay.moves_shown} of {length}"</span>
  </div>
}
