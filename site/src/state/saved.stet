// The logbook, as the browser keeps it.
import storage
import ../rules/journey { Journey }
import ../rules/logbook { Attempt, Logbook }
import ../rules/salvage

const key = "carry-the-word-ladder"

// The slot refuses a text with any damage. It then holds on to the last logbook that it read, and
// puts a copy of the text aside before it saves over it.
live slot = storage.slot(key, Logbook {}, from_text: salvage.read_whole, shows_notice: false)
live other_tabs = storage.watch(key, on.outside_change: look_for_damage())

var refused = refused_text()

// What can be read of the refused text, until the next save hands it to the slot.
var rescued = @refused.map(text => salvage.read(text).book)

pub var was_damaged = @refused is not none
pub live has_failed = @slot.has_failed
pub live book = if @rescued is some(parts) { @slot.value.with_parts(parts) } else { @slot.value }

fn refused_text() -> Text? {
  if @slot.is_unreadable { Storage.get(:local, key) } else { none }
}

fn look_for_damage() {
  @slot.read_again()
  newest = refused_text()
  if newest == @refused { return }
  @refused = newest
  @rescued = newest.map(text => salvage.read(text).book)
  if newest is not none { @was_damaged = true }
}

// Saves a journey in place of `seen`, and returns what was saved. That's none if another tab got
// there first.
pub fn record(seen: Attempt, trip: Journey, had_hint: Bool) -> Attempt? {
  // A tab that was asleep may not have heard of the damage.
  look_for_damage()

  rest = @rescued.take()
  attempt = Attempt { job: seen.job, moves: trip.moves, had_hint }
  stars = logbook.stars_for(trip, had_hint).size
  is_saved = @slot.change(it => {
    if rest is some(parts) { it = it.with_parts(parts) }
    it.record(attempt, stars, seen)
  })

  if is_saved { attempt } else { none }
}
