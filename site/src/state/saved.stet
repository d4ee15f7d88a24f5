// The logbook, as the browser keeps it.
import storage
import ../rules/damage { Damage }
import ../rules/journey { Journey }
import ../rules/logbook { Attempt, Logbook }
import ../rules/salvage

const key = "carry-the-word-ladder"

// The slot refuses a text with any damage. It then holds on to the last logbook that it read, and
// puts a copy of the text aside before it saves over it.
live slot = storage.slot(key, Logbook {}, from_text: salvage.read_whole, shows_notice: false)

// The slot tells of another tab's text only if it can read it, so this listens for the rest. It
// does that for as long as it's declared, though nothing reads it.
live damage_listener = storage.watch(key, on.outside_change: look_for_damage())

var damage = Damage.unseen.after_reading(unreadable_text())

pub live was_damaged = @damage != :unseen
pub live has_failed = @slot.has_failed
pub live book = @damage.mend(@slot.value)

fn unreadable_text() -> Text? {
  if @slot.is_unreadable { Storage.get(:local, key) } else { none }
}

fn look_for_damage() {
  @slot.read_again()
  @damage = @damage.after_reading(unreadable_text())
}

// Saves a journey in place of `seen`, and returns what was saved. That's none if another tab got
// there first.
pub fn record(seen: Attempt, trip: Journey, had_hint: Bool) -> Attempt? {
  // A tab that was asleep may not have heard of the damage.
  look_for_damage()

  // The closure can't read a var.
  known = replace(edit @damage, @damage.after_saving())
  attempt = Attempt { job: seen.job, moves: trip.moves, had_hint }
  stars = logbook.stars_for(trip, had_hint).size
  is_saved = @slot.change(it => {
    it = known.mend(it)
    it.record(attempt, stars, seen)
  })

  if is_saved { attempt } else { none }
}
