// What the movers have in their hands, which is the yardstick if it's out, and otherwise the word.
// The keys, the pointer and the buttons all act through here.
import ../rules/grid { Turn }
import ../rules/pose { Carry, End, Swing }
import ../rules/words
import ./complaints
import ./game
import ./gestures { Piece }
import ./measuring
import ./remarks

pub live piece: Piece? = if measuring.stick is some(stick) {
  Piece { squares: stick.squares, hinges: stick.marks }
} else {
  game.trip.map(trip => Piece.of_word(trip.load()))
}

pub live can_undo = if measuring.is_out { measuring.can_undo } else { game.can_undo }

pub fn carry(how: Carry) {
  if measuring.is_out { measuring.attempt(how) } else { game.attempt(:carry(how)) }
}

pub fn undo() {
  if measuring.is_out { measuring.undo() } else { game.undo() }
}

pub fn tap(at: Int) {
  if measuring.is_out { measuring.toggle_mark(at) } else { game.pick(at) }
}

pub fn swing_at_picked(end: End, turn: Turn) {
  hinge = game.picked else return ask_which()
  carry(:swing(Swing { hinge, end, turn }))
}

pub fn mark_picked() {
  if measuring.is_out { measuring.toggle_mark(game.picked else return ask_which()) }
}

pub fn type_letter(letter: u8) {
  if measuring.is_out { return complaints.say(remarks.no_spelling) }
  at = game.picked else return ask_which()
  word = game.trip?.load().word else return
  game.attempt(:respell(words.with_letter(word, at, letter)))
}

// For a word that's pressed in a ladder. That may be any number of changes away, and the rules
// refuse it unless it's one.
pub fn change_to(word: Str) {
  if game.trip?.load().word == word { return }
  game.attempt(:respell(word))

  // The ladders can be a screen or more below the mover who says why not.
  if complaints.latest is not none { Window.scroll_into_view("speech") }
}

fn ask_which() {
  complaints.say(if measuring.is_out { remarks.no_square_picked } else { remarks.nothing_picked })
}
