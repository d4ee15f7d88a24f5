// What's kept between visits: the stars for each floor, and the latest journeys.
import json { Json }
import ./assignment { Assignment }
import ./floors
import ./journey { Journey }
import ./load { Move }

// That's enough for every floor and a few odd jobs.
const most_attempts = 20

pub table Star | reason: Str {
  delivered    | "Delivered"
  at_par       | "At par"
  unaided      | "No hints"
}

pub fn stars_for(trip: Journey, had_hint: Bool) -> List<Star> {
  claim result.has(:delivered) == trip.is_delivered()
  claim result.has(:at_par) == (trip.is_delivered() and trip.changes() <= trip.job.par())
  claim result.has(:unaided) == (trip.is_delivered() and not had_hint)
  claim every star: Star { result.count(earned => earned == star) <= 1 }

  if not trip.is_delivered() { return [] }
  Star.all.filter(star => match star {
    :delivered => true
    :at_par => trip.changes() <= trip.job.par()
    :unaided => not had_hint
  })
}

// The moves are only trusted once Journey.resume has made them again.
pub data Attempt { job: Assignment, moves: List<Move> = [], had_hint: Bool = false }

// `best` has the most stars earned on each floor. The latest attempt is the last.
pub data Logbook { best: Map<Int, Int> = Map(), attempts: List<Attempt> = [] }
pub Logbook is Json

pub fn Logbook.stars_on(self, floor: Int) -> Int { @best.get(floor) else 0 }

pub fn Logbook.attempt_at(self, job: Assignment) -> Attempt {
  @attempts.first_where(attempt => attempt.job == job) else Attempt { job }
}

pub fn Logbook.record(edit self, attempt: Attempt, stars: Int) {
  // Playing again never costs a star that has been earned.
  claim every floor: Int { @stars_on(floor) >= old @stars_on(floor) }
  claim if attempt.job is :floor(floor) { @stars_on(floor) == max(stars, old @stars_on(floor)) }

  // Playing one job earns no star on another.
  claim every floor: floors.Number {
    attempt.job == :floor(floor) or @stars_on(floor) == old @stars_on(floor)
  }

  // No other job can cost a floor its journey.
  claim every floor: floors.Number {
    attempt.job == :floor(floor) or @attempt_at(:floor(floor)) == old @attempt_at(:floor(floor))
  }

  // A job that has only been looked at costs no other its journey.
  claim if attempt.moves.is_empty() and not attempt.had_hint {
    every job: Assignment {
      job == attempt.job or @attempt_at(job) == old @attempt_at(job)
    }
  }

  // The attempt is the one that its job will resume, and no other job's is lost but the oldest, to
  // keep to twenty.
  claim @attempt_at(attempt.job) == attempt
  spec others = (old @attempts).filter(other => other.job != attempt.job)
  claim @attempts == others[if others.size < 20 { 0 } else { 1 }..] + [attempt]

  if attempt.job is :floor(floor) { @best[floor] = max(stars, @stars_on(floor)) }
  @attempts.retain(other => other.job != attempt.job)
  @attempts.push(attempt)
  if @attempts.size > most_attempts { _ = @attempts.remove(0) }
}

// A hint isn't a move, so it leaves the saved moves alone. They may be another tab's, and newer.
pub fn Logbook.note_hint(edit self, job: Assignment) {
  claim @attempt_at(job).had_hint and @attempt_at(job).moves == old @attempt_at(job).moves
  claim every floor: Int { @stars_on(floor) >= old @stars_on(floor) }

  @record(Attempt { ..@attempt_at(job), had_hint: true }, 0)
}
