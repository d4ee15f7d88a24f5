// The journey that's being played, and everything that the player can do to it.
import worker
import ../rules/journey { Journey }
import ../rules/load { Move }
import ./complaints
import ./picking
import ./remarks
import ./schedule
import ./stage
import ./tabs

data Abandoned { trip: Journey, had_hint: Bool }

// This is none until the hallway has been solved.
pub var trip: Journey? = none
pub var is_opening = true
pub var had_hint = false

// What Start over threw away. Undo brings it back until the next move.
var abandoned: Abandoned? = none

// This is false before the hallway has been solved, and after the delivery.
pub live is_under_way = @trip is some(current) and not current.is_delivered()

pub live can_undo = @trip?.moves.is_empty() == false or @abandoned is not none

task open_job {
  restart on schedule.current

  @trip = none
  @is_opening = true
  picking.let_go()
  @abandoned = none
  stage.clear()

  wanted = schedule.current
  job = await worker.run(() => wanted.job()) else wanted.job()
  left_at = tabs.resume(wanted)
  @trip = job.map(found => Journey.resume(found, left_at.moves))
  @had_hint = left_at.had_hint
  @is_opening = false
  moved_on()
}

task follow_other_tabs {
  restart on tabs.news

  catch_up()
}

// Makes a move, or has a mover say why it can't be made.
pub fn attempt(move: Move) {
  edit current = @trip else return
  if current.is_delivered() { return }
  if current.refusal(move) is some(refusal) {
    load = current.load()
    remark = remarks.on_refusal(load.word, move, refusal)
    return complaints.say(remark, bump_at: refusal.square(load))
  }

  _ = current.make(move)
  @abandoned = none
  stage.play(current.step(current.moves.size - 1))
  moved_on()
}

// Returns false if the hint is out of date, because another tab has played on.
pub fn note_hint() -> Bool {
  @had_hint = true
  complaints.forget()
  save()
}

pub fn undo() {
  if @abandoned.take() is some(earlier) {
    // A hint since starting over could still help a journey that hasn't finished.
    @had_hint = earlier.had_hint or (@had_hint and not earlier.trip.is_delivered())
    @trip = earlier.trip
    return moved_on()
  }

  edit current = @trip else return
  if current.is_delivered() { return }
  stage.play(current.undo() else return, is_backward: true)
  moved_on()
}

pub fn start_over() {
  current = @trip else return
  @abandoned = Abandoned { trip: current, had_hint: @had_hint }
  @trip = Journey(current.job)
  picking.let_go()
  @had_hint = false
  stage.clear()
  moved_on()
}

fn moved_on() {
  complaints.forget()
  _ = save()
}

// A tab that was asleep may not have heard of another's moves. Then it takes those in place of its
// own, and returns false.
fn save() -> Bool {
  current = @trip else return false
  is_saved = tabs.save(current, @had_hint)
  if not is_saved { catch_up() }
  is_saved
}

// Takes on whatever another tab has done with this job.
fn catch_up() {
  current = @trip else return
  newest = tabs.take_news() else return
  @had_hint = newest.had_hint
  if newest.moves == current.moves { return }
  @trip = Journey.resume(current.job, newest.moves)
  @abandoned = none
  stage.clear()
  complaints.forget()
}
