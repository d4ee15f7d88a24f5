fn played(job: Assignment) -> Attempt { Attempt { job, moves: [:carry(:slide(:up))] } }

fn small_job(serial: Int) -> Assignment { :odd_job(:small, assignment.Serial(serial)) }

// Records an attempt from a tab that's up to date.
fn Logbook.play(edit self, attempt: Attempt, stars: Int) {
  seen = @attempt_at(attempt.job)
  expect @record(attempt, stars, seen)
}

test "every floor's attempt is kept, and the latest twenty odd jobs', one for each job" {
  var book = Logbook {}
  book.play(Attempt { job: :floor(1), moves: [:respell("BEACH")] }, 3)
  for serial in 1..=25 {
    book.play(played(small_job(serial)), 1)
    book.play(Attempt { ..played(:floor(2)), had_hint: serial == 25 }, 0)
  }

  expect book.attempts.map(attempt => attempt.job)
    == [Assignment.floor(1)] + List.filled_by(20, i => small_job(6 + i)) + [Assignment.floor(2)]
  expect book.attempt_at(:floor(2)).had_hint
  expect book.attempt_at(:floor(1)).moves == [:respell("BEACH")] and book.stars_on(1) == 3
}

test "coming back to an odd job makes it the last to be forgotten" {
  var book = Logbook {}
  for serial in 1..=20 { book.play(played(small_job(serial)), 0) }
  book.play(played(small_job(1)), 0)
  book.play(played(small_job(21)), 0)
  expect book.has(small_job(1)) and not book.has(small_job(2)) and book.attempts.size == 20
}

test "a job that's only looked at is the latest, and takes no room" {
  var book = Logbook {}
  book.play(played(:floor(1)), 0)
  book.play(Attempt { job: small_job(1) }, 0)
  expect book.latest_job() == small_job(1) and book.attempts == [played(:floor(1))]
}
