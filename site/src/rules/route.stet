// A way to the stairs from the middle of a journey, for giving hints.
import ./hallway { Hallway }
import ./load { Load, Move }
import ./solver

// `loads` has how the word lies before each move.
pub type Route { hallway: Hallway, loads: List<Load>, moves: List<Move> }
  claim @loads.size == @moves.size
  claim every i in 0..@moves.size { @loads[i].after(@hallway, @moves[i]) is not none }

// There's a way from anywhere that a job's word can get to, as journey.can_be_retraced proves. That
// the solver finds one is only tested.
pub fn Route.find(hallway: Hallway, start: Load) -> Route {
  moves = solver.solve(hallway, start) else panic("the word is stuck for good")
  var loads = List<Load>(), load = start
  for move in moves {
    loads.push(load)
    load = load.after(hallway, move) else panic("the solver's move was refused")
  }

  Route { hallway, loads, moves }
}

// The moves that are left, or none if the word isn't on this route. Keeping to one route stops the
// hints from wavering between two that are equally good.
pub fn Route.rest_from(self, hallway: Hallway, load: Load) -> [Move]? {
  // A hint is a move that's allowed in this hallway, for the word as it lies now.
  claim if result is some(rest) { rest.size > 0 and load.after(hallway, rest[0]) is not none }

  if hallway != @hallway { return none }
  @moves[(try @loads.find(load))..]
}
