// The logbook, as the browser keeps it.
import storage
import ../rules/journey { Journey }
import ../rules/logbook { Attempt, Logbook }

live slot = storage.slot("carry-the-word-ladder", Logbook {}, shows_notice: false)

pub live book = @slot.value
pub live has_failed = @slot.has_failed

// Saves a journey in place of `seen`, and returns what was saved. That's none if another tab got
// there first.
pub fn record(seen: Attempt, trip: Journey, had_hint: Bool) -> Attempt? {
  attempt = Attempt { job: seen.job, moves: trip.moves, had_hint }
  stars = logbook.stars_for(trip, had_hint).size
  if @slot.change(it => it.record(attempt, stars, seen)) { attempt } else { none }
}
