// The yardstick and its marks. None of this is saved, and none of it changes the journey.
import ../picture/motion
import ../rules/pose { Carry }
import ../rules/yardstick { Yardstick }
import ./complaints
import ./game
import ./remarks
import ./stage

// The yardstick as it was before a carry, or before a marking if there's no carry.
data Earlier { yardstick: Yardstick, carry: Carry? = none }

// This is none while the yardstick is away.
pub var stick: Yardstick? = none

var history = List<Earlier>()
var kept_marks = List<Int>()

pub live is_out = @stick is not none
pub live marks: List<Int> = @stick?.marks else @kept_marks
pub live can_undo = not @history.is_empty()

// While the yardstick is out, only a change of job or another tab can change the journey.
task follow_journey {
  restart on game.trip

  put_away()
  if not game.is_under_way { clear_marks() }
}

pub fn take_out() {
  trip = game.trip else return
  if trip.is_delivered() or @is_out { return }
  @stick = Yardstick.on(trip.load(), @kept_marks)
  stage.clear()
  complaints.forget()
}

pub fn put_away() {
  @kept_marks = (@stick.take() else return).marks
  @history.clear()
  stage.clear()
  complaints.forget()
}

pub fn take_out_or_put_away() {
  if @is_out { put_away() } else { take_out() }
}

pub fn clear_marks() { @kept_marks.clear() }

// Slides or swings the yardstick, or has a mover say why it can't go.
pub fn attempt(carry: Carry) {
  trip = game.trip else return
  before = copy @stick else return
  var after = copy before
  if after.carry(trip.job.hallway, carry) is some(why) {
    return complaints.say(remarks.on_yardstick_refusal(carry, why), bump_at: why.square(before))
  }

  stage.play_from(motion.without_letters(before.squares), :carry(carry))
  move_on(Earlier { yardstick: before, carry }, after)
}

pub fn toggle_mark(at: Int) {
  before = copy @stick else return
  var after = copy before
  if after.toggle(at) is some(why) {
    return complaints.say(remarks.on_yardstick_refusal(none, why), bump_at: why.square(before))
  }

  move_on(Earlier { yardstick: before }, after)
}

pub fn undo() {
  earlier = @history.pop() else return
  if earlier.carry is some(carry) {
    before = motion.without_letters(earlier.yardstick.squares)
    stage.play_from(before, :carry(carry), is_backward: true)
  }

  @stick = earlier.yardstick
  complaints.forget()
}

fn move_on(earlier: Earlier, next: Yardstick) {
  @history.push(earlier)
  @stick = next
  complaints.forget()
}
