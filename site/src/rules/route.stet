// A way to the stairs from the middle of a journey, for giving hints.
import ./hallway { Hallway }
import ./job
import ./load { Load, Move }
import ./solver

// `loads` has how the word lies before each move, and after the last.
pub type Route { hallway: Hallway, loads: List<Load>, moves: List<Move> }
  claim @loads.size == @moves.size + 1
  claim every i in 0..@moves.size { @loads[i].after(@hallway, @moves[i]) == @loads[i + 1] }
  claim @loads[@moves.size].is_on_stairs(@hallway)

// There's a way from anywhere that a job's word can get to, as journey.can_be_retraced proves. That
// the solver finds one is only tested.
pub fn Route.find(hallway: Hallway, start: Load) -> Route {
  claim result.hallway == hallway and result.loads[0] == start

  moves = solver.solve(hallway, start) else panic("the word is stuck for good")
  var loads: List<Load> = [start]
  for at, move in moves {
    loads.push(loads[at].after(hallway, move) else panic("the solver's move was refused"))
  }

  if not loads[moves.size].is_on_stairs(hallway) { panic("the solver stopped short of the stairs") }
  Route { hallway, loads, moves }
}

// The moves that are left, or none if the word isn't on this route. Keeping to one route stops the
// hints from wavering between two that are equally good.
pub fn Route.rest_from(self, hallway: Hallway, load: Load) -> [Move]? {
  // A hint is a move that's allowed in this hallway, for the word as it lies now.
  claim if result is some(rest) { rest.size > 0 and load.after(hallway, rest[0]) is not none }

  // The moves that it foretells take the word all the way to the stairs.
  claim if result is some(rest) { job.delivers(hallway, load, rest) }

  if hallway != @hallway { return none }
  at = try @loads[..@moves.size].find(load)
  proof leads_on(self, at, @moves.size)
  @moves[at..]
}

proof fn leads_on(route: Route, from: Int, to: Int) {
  require 0 <= from <= to <= route.moves.size
  claim job.followed(route.hallway, route.loads[from], route.moves[from..to]) == route.loads[to]

  if from < to { leads_on(route, from, to - 1) }
}
