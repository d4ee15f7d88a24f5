// A button that can cost a star. It ignores the second half of a double press that began elsewhere.
import ../state/findings
import ../state/hands
import ../state/hints
import ../state/presses

// The button takes one of these, since the claim in app.stet can't be followed through a handler.
pub type Hint = next_move | whole_way

pub view HintButton(gives: Hint, children: view(), ...button) {
  <button
    on.pointerdown={presses.begin_on_hint(event)}
    on.click={if presses.is_meant(event) { give(gives) }}
    ...
  >
    children()
  </button>
}

fn give(hint: Hint) {
  match hint {
    // The first press asks for the move, and the second makes it.
    :next_move => if hints.move is some(move) { hands.attempt(move) } else { hints.ask() }
    :whole_way => findings.show_way()
  }
}
