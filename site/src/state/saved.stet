// The logbook, as the browser keeps it.
import storage
import ../rules/assignment { Assignment }
import ../rules/journey { Journey }
import ../rules/logbook { Attempt, Logbook }

live slot = storage.slot("carry-the-word-ladder", Logbook {})

pub live book = @slot.value

pub fn record(job: Assignment, trip: Journey, had_hint: Bool) {
  attempt = Attempt { job, moves: trip.moves, had_hint }
  stars = logbook.stars_for(trip, had_hint).size
  @slot.change(it => it.record(attempt, stars))
}

pub fn note_hint(job: Assignment) { @slot.change(it => it.note_hint(job)) }
