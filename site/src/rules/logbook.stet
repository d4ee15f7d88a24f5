// What's kept between visits: each floor's stars and journey, and the latest odd jobs' journeys.
import json { Json }
import ./assignment { Assignment }
import ./floors
import ./journey { Journey }
import ./load { Move }

// Odd jobs never run out, but the browser's storage does.
const most_odd_jobs = 20

pub table Star | reason: Str {
  delivered    | "Delivered"
  at_par       | "At par"
  unaided      | "No hints"
}

pub fn stars_for(trip: Journey, had_hint: Bool) -> List<Star> {
  claim result.has(:delivered) == trip.is_delivered()
  claim result.has(:at_par) == (trip.is_delivered() and trip.changes() <= trip.job.par())
  claim result.has(:unaided) == (trip.is_delivered() and not had_hint)
  claim every star: Star { result.count(earned => earned == star) <= 1 }

  if not trip.is_delivered() { return [] }
  Star.all.filter(star => match star {
    :delivered => true
    :at_par => trip.changes() <= trip.job.par()
    :unaided => not had_hint
  })
}

// The moves are only trusted once Journey.resume has made them again.
pub data Attempt { job: Assignment, moves: List<Move> = [], had_hint: Bool = false }

pub Attempt is Json

// `best` has the most stars earned on each floor, and `attempts` runs from the oldest to the
// newest. `latest` is the job that was last opened or played, which may have no attempt.
pub data Logbook {
  best: Map<Int, Int> = Map(),
  attempts: List<Attempt> = [],
  latest: Assignment? = none,
}

pub Logbook is Json

pub fn Logbook.stars_on(self, floor: Int) -> Int { @best.get(floor) else 0 }

pub fn Logbook.has(self, job: Assignment) -> Bool { @attempts.any(attempt => attempt.job == job) }

pub fn Logbook.attempt_at(self, job: Assignment) -> Attempt {
  @attempts.first_where(attempt => attempt.job == job) else Attempt { job }
}

// A logbook from the first edition has no `latest`.
pub fn Logbook.latest_job(self) -> Assignment? { @latest else try @attempts.last()?.job }

// Takes on the parts that could be read of a newer logbook, and keeps its own for the rest.
pub fn Logbook.with_parts(self, newer: Logbook) -> Logbook {
  claim every floor: floors.Number {
    result.stars_on(floor)
      == if newer.best.has(floor) {
        max(@stars_on(floor), newer.stars_on(floor))
      } else {
        @stars_on(floor)
      }
  }

  claim every job: Assignment {
    result.attempt_at(job) == if newer.has(job) { newer.attempt_at(job) } else { @attempt_at(job) }
  }

  var best = copy @best
  for floor, stars in newer.best {
    invariant every other: Int {
      best.get(other)
        == if newer.best.has(other) and not _rest.has(other) {
          some(max(@stars_on(other), newer.stars_on(other)))
        } else {
          @best.get(other)
        }
    }

    best[floor] = max(stars, @stars_on(floor))
  }

  Logbook {
    best,
    attempts: @attempts.filter(attempt => not newer.has(attempt.job)) + newer.attempts,
    latest: if newer.latest is none { @latest } else { newer.latest },
  }
}

// `seen` is the job's attempt as the caller last knew it. Returns false if another tab has saved a
// different one since.
pub fn Logbook.record(edit self, attempt: Attempt, stars: Int, seen: Attempt) -> Bool {
  // A journey is never replaced by a tab that hasn't seen it.
  claim result == (not old @has(attempt.job) or old @attempt_at(attempt.job) == seen)
  claim result or identical(self, old self)

  // Playing again never costs a star that has been earned.
  claim every floor: Int { @stars_on(floor) >= old @stars_on(floor) }
  claim if result and attempt.job is :floor(floor) {
    @stars_on(floor) == max(stars, old @stars_on(floor))
  }

  // Playing one job earns no star on another.
  claim every floor: floors.Number {
    attempt.job == :floor(floor) or @stars_on(floor) == old @stars_on(floor)
  }

  // No other job can cost a floor its journey.
  claim every floor: floors.Number {
    attempt.job == :floor(floor) or @attempt_at(:floor(floor)) == old @attempt_at(:floor(floor))
  }

  // A job that has only been looked at costs no other its journey.
  claim if attempt.moves.is_empty() and not attempt.had_hint {
    every job: Assignment {
      job == attempt.job or @attempt_at(job) == old @attempt_at(job)
    }
  }

  // The attempt is the one that its job will resume. No other job's is lost but the oldest odd
  // job's, and that only to make room among twenty.
  claim if result {
    @attempt_at(attempt.job) == attempt and @latest_job() == attempt.job
  }

  spec odd_jobs = (old @attempts).filter(other => other.job is :odd_job(_, _))
  spec is_crowded =
    attempt.job is :odd_job(_, _) and not old @has(attempt.job) and odd_jobs.size >= 20
  claim every job: Assignment {
    job == attempt.job
      or @attempt_at(job) == old @attempt_at(job)
      or (is_crowded and job == odd_jobs[0].job)
  }

  claim @attempts.count(other => other.job is :odd_job(_, _)) <= max(odd_jobs.size, 20)

  // The attempts stay in order of age, with this one last.
  spec spared = if is_crowded {
    (old @attempts).filter(other => other.job != odd_jobs[0].job)
  } else {
    old @attempts
  }

  claim if result and @has(attempt.job) {
    @attempts == spared.filter(other => other.job != attempt.job) + [attempt]
  }

  if @has(attempt.job) and @attempt_at(attempt.job) != seen { return false }
  if attempt.job is :floor(floor) { @best[floor] = max(stars, @stars_on(floor)) }
  @latest = attempt.job
  if not @has(attempt.job) {
    if attempt.moves.is_empty() and not attempt.had_hint { return true }
    if attempt.job is :odd_job(_, _) { @make_room_for_odd_job() }
  }

  @forget(attempt.job)
  @attempts.push(attempt)
  true
}

fn Logbook.make_room_for_odd_job(edit self) {
  odd_jobs = @odd_jobs()
  if odd_jobs.size >= most_odd_jobs { @forget(odd_jobs[0].job) }
}

fn Logbook.odd_jobs(self) -> List<Attempt> {
  @attempts.filter(attempt => attempt.job is :odd_job(_, _))
}

fn Logbook.forget(edit self, job: Assignment) {
  claim @attempts == (old @attempts).filter(attempt => attempt.job != job)
  claim not @has(job)
  claim every other: Assignment { other == job or @attempt_at(other) == old @attempt_at(other) }
  claim @odd_jobs().size <= old @odd_jobs().size
  claim if job is :odd_job(_, _) and old @has(job) { @odd_jobs().size < old @odd_jobs().size }

  @attempts.retain(attempt => attempt.job != job)
}
