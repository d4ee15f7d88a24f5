// Keeps this tab's journey in step with the saved one, which other tabs may be playing too.
import ../rules/assignment { Assignment }
import ../rules/journey { Journey }
import ../rules/logbook { Attempt }
import ./saved
import ./schedule

// The job's saved attempt, as this tab last read or wrote it.
var seen = Attempt { job: schedule.current }

// What another tab has saved since then. An attempt that has only been erased isn't news.
pub live news: Attempt? = unseen_attempt()

fn unseen_attempt() -> Attempt? {
  newest = saved.book.attempt_at(@seen.job)
  if newest != @seen and saved.book.has(@seen.job) { newest } else { none }
}

// Returns the attempt that the job was left at.
pub fn resume(job: Assignment) -> Attempt {
  @seen = saved.book.attempt_at(job)
  @seen
}

// Returns the news, which then counts as seen.
pub fn take_news() -> Attempt? {
  @seen = try @news
  @seen
}

// Returns false if there's news, which a tab that was asleep may only hear of now.
pub fn save(trip: Journey, had_hint: Bool) -> Bool {
  @seen = saved.record(@seen, trip, had_hint) else return false
  true
}
