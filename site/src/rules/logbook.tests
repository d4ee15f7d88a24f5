test "only the latest twenty attempts are kept, and one for each job" {
  var book = Logbook {}
  book.record(Attempt { job: :floor(1), moves: [:respell("BEACH")] }, 3)
  for serial in 1..=25 {
    book.record(Attempt { job: :odd_job(:small, assignment.Serial(serial)) }, 1)
    book.record(Attempt { job: :floor(2), had_hint: serial == 25 }, 0)
  }

  expect book.attempts.size == 20 and book.attempts[0].job == :odd_job(:small, 7)
  expect book.attempt_at(:floor(2)).had_hint
  expect book.attempt_at(:floor(1)).moves.is_empty() and book.stars_on(1) == 3
}
