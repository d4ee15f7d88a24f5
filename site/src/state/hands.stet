// What the movers have in their hands. The keys, the pointer and the buttons all act through here.
import ../rules/grid { Turn }
import ../rules/pose { Carry, End, Swing }
import ../rules/words
import ./game
import ./gestures { Piece }
import ./remarks

pub live piece: Piece? = game.trip.map(trip => Piece.of_word(trip.load()))

pub fn carry(how: Carry) { game.attempt(:carry(how)) }

pub fn swing_at_picked(end: End, turn: Turn) {
  hinge = game.picked else return game.say(remarks.nothing_picked)
  carry(:swing(Swing { hinge, end, turn }))
}

pub fn type_letter(letter: u8) {
  at = game.picked else return game.say(remarks.nothing_picked)
  word = game.trip?.load().word else return
  game.attempt(:respell(words.with_letter(word, at, letter)))
}
