// A word as it lies in a hallway, and the three things that the movers can do with it.
import ./grid { Direction, Square }
import ./hallway { Hallway }
import ./pose { Carry, Obstacle, Swing }
import ./words

pub type Move = carry(Carry) | respell(Text)

pub type Refusal =
  | blocked(Obstacle)
  | not_a_hinge(Int)
  | bent_vowel(Int)
  | not_one_letter
  | unknown_word

// The square that's at fault, if the refusal is about one.
pub fn Refusal.square(self, load: Load) -> Square? {
  match self {
    :blocked(obstacle) => obstacle.square()
    :not_a_hinge(at) | :bent_vowel(at) => load.squares[at]
    :not_one_letter | :unknown_word => none
  }
}

pub type Load { pub readonly word: Text, pub readonly squares: List<Square> }
  claim words.is_word(@word)
  claim @squares.size == @word.size and pose.is_joined(@squares)
  // The word bends only at a vowel.
  claim every at in 0..@word.size {
    if pose.is_bent_at(@squares, at) { words.is_vowel(@word[at]) }
  }

// Returns none unless the word is built in and could lie that way.
pub fn Load.of(word: Str, squares: [Square]) -> Load? {
  claim if result is some(load) { load.word == word and load.squares == squares }

  if not words.is_word(word) or squares.size != word.size or not pose.is_joined(squares) {
    return none
  }

  if not bends_at_vowels(word, squares) { return none }
  Load { word, squares }
}

pub fn bends_at_vowels(word: Str, squares: [Square]) -> Bool {
  every at in 0..word.size { not pose.is_bent_at(squares, at) or words.is_vowel(word[at]) }
}

pub fn Load.is_bent_at(self, at: Int) -> Bool { pose.is_bent_at(@squares, at) }

pub fn Load.bends(self) -> List<Int> {
  claim every at: Int { result.has(at) == @is_bent_at(at) }

  pose.inner_where(@squares, at => @is_bent_at(at))
}

pub fn Load.is_on_stairs(self, hallway: Hallway) -> Bool { pose.is_on_stairs(hallway, @squares) }

// Says why a move can't be made, or returns none if it can.
pub fn Load.refusal(self, hallway: Hallway, move: Move) -> Refusal? {
  match move {
    :carry(:swing(swing)) if not words.is_hinge(@word, swing.hinge) => :not_a_hinge(swing.hinge)
    :carry(carry) => :blocked(try pose.obstacle(hallway, @squares, carry))
    :respell(word) => @spelling_refusal(word)
  }
}

pub fn Load.spelling_refusal(self, word: Str) -> Refusal? {
  at = words.changed_position(@word, word) else return :not_one_letter
  if @is_bent_at(at) and not words.is_vowel(word[at]) { return :bent_vowel(at) }
  if words.is_word(word) { none } else { :unknown_word }
}

// Returns the load after a move, or none if the move is refused.
pub fn Load.after(self, hallway: Hallway, move: Move) -> Load? {
  // No letter is put down on a wall, on furniture or on another letter.
  claim if result is some(next) and pose.fits(hallway, @squares) {
    pose.fits(hallway, next.squares)
  }

  // Carrying a word doesn't change its spelling.
  claim if result is some(next) and move is :carry(_) { next.word == @word }

  // Nothing swings around a consonant.
  claim if result is not none and move is :carry(:swing(swing)) {
    words.is_hinge(@word, swing.hinge)
  }

  // A slide, or a swing at a hinge, is allowed just when its way is clear.
  claim if move is :carry(carry) {
    (result is not none) == match carry {
      :swing(swing) if not words.is_hinge(@word, swing.hinge) => false
      else => pose.is_clear(hallway, @squares, carry)
    }
  }

  // A spelling change alters exactly one letter, and moves none.
  claim if result is some(next) and move is :respell(_) {
    next.squares == @squares
      and any at in 0..@word.size { words.differ_only_at(@word, next.word, at) }
  }

  claim if result is some(next) and move is :respell(word) { next.word == word }

  // A bent vowel is never replaced by a consonant, and any other change to a built-in word is
  // allowed.
  claim if move is :respell(word) {
    every at in 0..@word.size {
      if words.differ_only_at(@word, word, at) {
        (result is not none)
          == (words.is_word(word) and (words.is_vowel(word[at]) or not @is_bent_at(at)))
      }
    }
  }

  if @refusal(hallway, move) is not none { return none }
  match move {
    :carry(carry) => Load { word: @word, squares: pose.moved(@squares, carry) }
    :respell(word) => Load { word, squares: copy @squares }
  }
}

// This says where the word may bend without relying on is_bent_at. A consonant lies exactly between
// its two neighbors.
pub proof fn consonants_hold_it_straight(load: Load, hallway: Hallway, at: Int) {
  require pose.fits(hallway, load.squares)
  require 0 < at < load.word.size - 1 and not words.is_vowel(load.word[at])
  claim load.squares[at - 1].x + load.squares[at + 1].x == 2 * load.squares[at].x
  claim load.squares[at - 1].y + load.squares[at + 1].y == 2 * load.squares[at].y
}

// A slide moves every letter one square in its direction, so the word keeps its shape.
pub proof fn slides_keep_its_shape(load: Load, hallway: Hallway, way: Direction, next: Load) {
  require load.after(hallway, :carry(:slide(way))) == next
  claim every at in 0..load.word.size {
    offset(load.squares[at], next.squares[at]) == match way {
      :up => (0, -1)
      :right => (1, 0)
      :down => (0, 1)
      :left => (-1, 0)
    }
  }

  claim every at in 0..load.word.size {
    offset(next.squares[0], next.squares[at]) == offset(load.squares[0], load.squares[at])
  }
}

// A swing takes the letters on one side of its hinge a quarter of the way round it, and leaves the
// rest where they are.
pub proof fn swings_turn_one_end(load: Load, hallway: Hallway, swing: Swing, next: Load) {
  require load.after(hallway, :carry(:swing(swing))) == next
  claim every at in 0..load.word.size {
    (x, y) = offset(load.squares[swing.hinge], load.squares[at])
    offset(load.squares[swing.hinge], next.squares[at]) == match swing.turn {
      _ if not is_on_end(swing, at) => (x, y)
      :clockwise => (-y, x)
      :counterclockwise => (y, -x)
    }
  }
}

// A swing bends or straightens the word at its own hinge. Every other bend stays, and still goes
// the same way.
pub proof fn swings_change_one_bend(load: Load, hallway: Hallway, swing: Swing, next: Load) {
  require load.after(hallway, :carry(:swing(swing))) == next
  claim next.is_bent_at(swing.hinge) != load.is_bent_at(swing.hinge)
  claim every at in 1..load.word.size - 1 {
    (bend(next.squares, at) == bend(load.squares, at)) == (at != swing.hinge)
  }
}

// Every move can be reversed, by one move.
pub proof fn moves_can_be_reversed(load: Load, hallway: Hallway, move: Move, next: Load) {
  require pose.fits(hallway, load.squares) and load.after(hallway, move) == next
  claim next.after(hallway, reversal(load, move)) == load
}

// The move that takes back one that was made from this load.
pub spec fn reversal(load: Load, move: Move) -> Move {
  match move {
    :respell(_) => :respell(load.word)
    :carry(:slide(way)) => :carry(:slide(way.turned(:clockwise).turned(:clockwise)))
    :carry(:swing(swing)) => :carry(:swing(Swing {
      ..swing,
      turn: if swing.turn == :clockwise { :counterclockwise } else { :clockwise },
    }))
  }
}

spec fn offset(from: Square, to: Square) -> (Int, Int) { (to.x - from.x, to.y - from.y) }

spec fn is_on_end(swing: Swing, at: Int) -> Bool {
  match swing.end {
    :first => at < swing.hinge
    :last => at > swing.hinge
  }
}

// The quarter turns clockwise that someone who's reading along the word makes at a letter.
spec fn bend(squares: [Square], at: Int) -> Int {
  (x, y) = offset(squares[at - 1], squares[at])
  onward = offset(squares[at], squares[at + 1])
  if onward == (x, y) {
    0
  } else if onward == (-y, x) {
    1
  } else if onward == (y, -x) {
    3
  } else {
    2
  }
}
