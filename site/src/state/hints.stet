// Zoe's advice on what to do next.
import worker
import ../rules/load { Load, Move }
import ../rules/route { Route }
import ./game
import ./measuring
import ./remarks { Remark }

var known_route: Route? = none

// A hint shows for as long as the word lies as it did when the player asked, except while the
// yardstick is out.
var asked_about: Load? = none

live advice: List<Move> = if game.trip?.load() == @asked_about and not measuring.is_out {
  moves_ahead()
} else {
  []
}

pub live move: Move? = @advice.first()

pub live remark: Remark? = if @asked_about is some(load) {
  remarks.on_hint(load.word, @advice)
} else {
  none
}

fn moves_ahead() -> List<Move> {
  trip = game.trip else return []
  @known_route?.rest_from(trip.job.hallway, trip.load()) else []
}

pub action ask() {
  skip if running

  trip = copy game.trip else return
  if trip.is_delivered() { return }
  (hallway, load) = (trip.job.hallway, trip.load())
  if moves_ahead().is_empty() {
    @known_route = await worker.run(() => Route.find(hallway, load)) else Route.find(hallway, load)
  }

  // The player may have moved on while the solver was thinking.
  if game.trip != trip or measuring.is_out { return }
  if game.note_hint() { @asked_about = load }
}

// A hint is forgotten once the word has moved, so that undoing the move doesn't bring it back.
task forget {
  restart on game.trip

  @asked_about = none
}
