// A folding yardstick, which tries out hinges without changing a letter.
import ./grid { Square }
import ./hallway { Hallway }
import ./load { Load }
import ./pose { Carry, Obstacle }
import ./words

pub type Refusal = blocked(Obstacle) | on_the_end(Int) | not_marked(Int) | bent(Int)

// The square that's at fault.
pub fn Refusal.square(self, yardstick: Yardstick) -> Square {
  match self {
    :blocked(obstacle) => obstacle.square()
    :on_the_end(at) | :not_marked(at) | :bent(at) => yardstick.squares[at]
  }
}

// `marks` has the squares that are hinges, in order.
pub type Yardstick { pub readonly squares: List<Square>, pub readonly marks: List<Int> }
  claim pose.is_joined(@squares)
  // Neither end is ever marked.
  claim every at in @marks { 0 < at < @squares.size - 1 }
  // It bends only at a mark.
  claim every at in 0..@squares.size {
    if pose.is_bent_at(@squares, at) { @marks.has(at) }
  }

// Lays it on a word, with the earlier marks and one at each bend.
pub fn Yardstick.on(load: Load, earlier_marks: [Int]) -> Yardstick {
  claim result.squares == load.squares
  claim every at in 1..load.word.size - 1 {
    result.marks.has(at) == (earlier_marks.has(at) or load.is_bent_at(at))
  }

  marks = pose.inner_where(load.squares, at => earlier_marks.has(at) or load.is_bent_at(at))
  Yardstick { squares: load.squares, marks }
}

// Makes a slide or a swing, or returns why it can't be made.
pub fn Yardstick.carry(edit self, hallway: Hallway, carry: Carry) -> Refusal? {
  // A slide, or a swing at a mark, is allowed just when its way is clear.
  claim (result is none) == match carry {
    :swing(swing) if not old @marks.has(swing.hinge) => false
    else => pose.is_clear(hallway, old @squares, carry)
  }

  claim @marks == old @marks
  claim @squares == if result is none { pose.moved(old @squares, carry) } else { old @squares }

  if carry is :swing(swing) and not @marks.has(swing.hinge) {
    return if @is_inner(swing.hinge) { :not_marked(swing.hinge) } else { :on_the_end(swing.hinge) }
  }

  if pose.obstacle(hallway, @squares, carry) is some(obstacle) { return :blocked(obstacle) }
  @squares = pose.moved(@squares, carry)
  none
}

// Marks a square or unmarks it, or returns why that can't be done.
pub fn Yardstick.toggle(edit self, at: Int) -> Refusal? {
  claim (result is none) == (0 < at < @squares.size - 1 and not pose.is_bent_at(@squares, at))
  claim @squares == old @squares
  claim every other: Int {
    (@marks.has(other) != old @marks.has(other)) == (result is none and other == at)
  }

  if not @is_inner(at) { return :on_the_end(at) }
  if pose.is_bent_at(@squares, at) { return :bent(at) }
  @marks = pose.inner_where(@squares, other => @marks.has(other) != (other == at))
  none
}

fn Yardstick.is_inner(self, at: Int) -> Bool { 0 < at < @squares.size - 1 }

// It makes just the slides and swings that a word with its hinges could, and lands where that
// would.
pub proof fn moves_like_a_word(yardstick: Yardstick, load: Load, hallway: Hallway, carry: Carry) {
  require yardstick.squares == load.squares
  require every at: Int { yardstick.marks.has(at) == words.is_hinge(load.word, at) }
  claim carried(yardstick, hallway, carry) == load.after(hallway, :carry(carry))?.squares
}

spec fn carried(yardstick: Yardstick, hallway: Hallway, carry: Carry) -> List<Square>? {
  var moved = yardstick
  if moved.carry(hallway, carry) is none { moved.squares } else { none }
}
