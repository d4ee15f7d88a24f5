// What the movers have in their hands, which is the yardstick if it's out, and otherwise the word.
// Every move, pick and Undo comes through here, from the keys, the pointer or a button.
import ../rules/grid { Turn }
import ../rules/load { Move }
import ../rules/pose { Carry, End, Swing }
import ../rules/words
import ./complaints
import ./game
import ./gestures { Cargo }
import ./measuring
import ./picking
import ./remarks

pub live cargo: Cargo? = if measuring.stick is some(stick) {
  Cargo { squares: stick.squares, hinges: stick.marks }
} else {
  game.trip.map(trip => Cargo.of_word(trip.load()))
}

pub live can_undo = if measuring.is_out { measuring.can_undo } else { game.can_undo }

pub fn attempt(move: Move) {
  match move {
    :carry(how) => carry(how)
    :respell(word) => respell(word)
  }
}

pub fn carry(how: Carry) {
  if measuring.is_out { measuring.attempt(how) } else { game.attempt(:carry(how)) }
}

// Whatever asks for this is off while the yardstick is out.
pub fn respell(word: Str) { game.attempt(:respell(word)) }

pub fn undo() {
  if measuring.is_out { measuring.undo() } else { game.undo() }
}

pub fn tap(at: Int) {
  if measuring.is_out { measuring.toggle_mark(at) } else { pick(at) }
}

pub fn pick(at: Int) {
  if at < (game.trip?.load().word.size else 0) { picking.pick_or_let_go(at) }
}

pub fn swing_at_picked(end: End, turn: Turn) {
  hinge = picking.picked else return ask_which()
  carry(:swing(Swing { hinge, end, turn }))
}

pub fn mark_picked() {
  if measuring.is_out {
    measuring.toggle_mark(picking.picked else return ask_which())
  }
}

pub fn type_letter(letter: u8) {
  if measuring.is_out { return complaints.say(remarks.no_spelling) }
  at = picking.picked else return ask_which()
  word = game.trip?.load().word else return
  respell(words.with_letter(word, at, letter))
}

// For a word that's pressed in a ladder. That may be any number of changes away, and the rules
// refuse it unless it's one.
pub fn change_to(word: Str) {
  if game.trip?.load().word == word { return }
  respell(word)

  // The ladders can be a screen or more below the mover who says why not.
  if complaints.latest is not none { Window.scroll_into_view("speech") }
}

fn ask_which() {
  complaints.say(if measuring.is_out { remarks.no_square_picked } else { remarks.nothing_picked })
}
