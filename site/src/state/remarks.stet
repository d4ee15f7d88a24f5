// What the movers say. Alf carries the first letter, and Zoe the last.
import ../picture/furniture
import ../rules/assignment { Assignment }
import ../rules/floors
import ../rules/hallway { Hallway }
import ../rules/journey { Journey }
import ../rules/load { Load, Move, Refusal }
import ../rules/options
import ../rules/pose { Carry, End, Obstacle }
import ../rules/words
import ../rules/yardstick { Yardstick }

pub data Remark { speaker: End, text: Text }

pub table name_of(end: End) -> Str {
  :first => "Alf"
  :last  => "Zoe"
}

// What Alf says when there's nothing else to say.
pub fn small_talk(job: Assignment, trip: Journey) -> Remark {
  text: Text = match job {
    :floor(1) if not trip.moves.is_empty() => coaching(trip.load())
    :floor(number) => floors.get(number).remark
    :odd_job(_, _) => "I've measured it. It'll go, but not as {trip.job.start.word}."
  }

  Remark { speaker: :first, text }
}

// The first floor teaches the game. Its corner takes a word that's hinged in the middle.
fn coaching(load: Load) -> Str {
  if load.squares.all(square => square.x == load.squares[0].x) {
    "That's the way. Line it up with the stairs, and slide it all the way up."
  } else if load.is_bent_at(2) {
    "Lovely. Get one end into the stairwell, and then swing the other in behind it."
  } else if words.is_hinge(load.word, 2) {
    "Now it bends in the middle. Slide that vowel under the stairs, and press a round button to swing."
  } else if options.for_load(load).any(option => option.effect == :adds_hinge) {
    "It only bends at a vowel, and this corner needs one in the middle. Pick a word that adds a hinge."
  } else {
    "This corner needs a vowel in the middle, and no change here gives one. Press Undo to go back."
  }
}

pub const nothing_picked = Remark {
  speaker: :first,
  text: "Which letter? Click one, or press its number.",
}

pub fn on_being_tugged(speaker: End, has_yardstick: Bool) -> Remark {
  Remark {
    speaker,
    text: if has_yardstick {
      "Drag me round a mark to swing my end. To slide the yardstick, drag a square."
    } else {
      "Drag me round a vowel to swing my end. To slide the word, drag a letter."
    },
  }
}

pub fn on_refusal(word: Str, move: Move, refusal: Refusal) -> Remark {
  speaker: End = if move is :carry(:swing(swing)) { swing.end } else { :last }
  Remark { speaker, text: reason(word, move, refusal) }
}

fn reason(word: Str, move: Move, refusal: Refusal) -> Text {
  match refusal {
    :blocked(obstacle) => in_the_way(obstacle, move is :carry(:swing(_)))
    :not_a_hinge(at) if words.is_vowel(word[at]) =>
      "That {Char(word[at])} is on the end, so there's nothing to swing from it."
    :not_a_hinge(at) => "{Char(word[at])} is a consonant. It only bends at a vowel."
    :bent_vowel(at) =>
      "It's bent at that {Char(word[at])}. Straighten it before you put in a consonant."
    :not_one_letter => "It has to change by exactly one letter."
    :unknown_word => "That's not one of our words. Try one from the list."
  }
}

fn in_the_way(obstacle: Obstacle, is_swing: Bool) -> Text {
  match obstacle {
    :wall(_) if is_swing => "No room to swing. I'd go through the wall."
    :wall(_) => "Ow. That's a wall."
    :furniture(square) => "We can't put it down on {furniture.piece_on(square).label}."
    :itself(_) => "It won't fold onto itself."
  }
}

// What a mover says while the yardstick is out, when there's nothing else to say.
pub fn on_measuring(hallway: Hallway, stick: Yardstick) -> Remark {
  if pose.is_on_stairs(hallway, stick.squares) {
    return Remark { speaker: :last, text: "That would go! Now we need a word that bends like it." }
  }

  Remark { speaker: :first, text: "Press a square to mark a hinge. Can we get it to the stairs?" }
}

pub const no_square_picked = Remark { speaker: :first, text: "Which square? Press its number key." }

pub const no_spelling = Remark {
  speaker: :last,
  text: "A yardstick has no letters. Put it away to change the word.",
}

// `carry` is none if it's a marking that was refused.
pub fn on_yardstick_refusal(carry: Carry?, refusal: yardstick.Refusal) -> Remark {
  speaker: End = if carry is some(:swing(swing)) { swing.end } else { :last }
  text: Text = match refusal {
    :blocked(obstacle) => in_the_way(obstacle, carry is some(:swing(_)))
    :on_the_end(at) => "Square {at + 1} is on the end, so it can't be a hinge."
    :not_marked(at) => "Square {at + 1} isn't marked. It only bends at a mark."
    :bent(at) => "It's bent at square {at + 1}. Straighten it before you take that mark off."
  }

  Remark { speaker, text }
}

// Describes the first of these moves, and gives away the next word too.
pub fn on_hint(word: Str, moves: [Move]) -> Remark? {
  carrying = match try moves.first() {
    :respell(next) => return Remark { speaker: :last, text: "Change it to {next}." }
    :carry(:slide(direction)) => "Slide it {direction.name}."
    :carry(:swing(swing)) => "Swing {if swing.end == :last { "my" } else { "Alf's" }} end {swing.turn.name} around the {Char(word[swing.hinge])}."
  }

  spelling = match moves.first_where(move => move is :respell(_)) {
    some(:respell(next)) => "The next word we'll want is {next}."
    else => "The spelling is fine from here."
  }

  Remark { speaker: :last, text: "{carrying} {spelling}" }
}
