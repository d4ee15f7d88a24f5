// Makes a hallway hard, by leaving furniture wherever the best solution so far wants to go.
import random { Rng }
import ./grid { Square }
import ./hallway { Plan }
import ./job
import ./load { Load, Move }
import ./solver

// Adds furniture until the plan takes `changes` spelling changes. Returns false if it can't.
pub fn tighten(edit rng: Rng, edit plan: Plan, changes: Int, most_changes: Int) -> Bool {
  start = Load.of(plan.word, plan.squares) else return false
  var solution = solver.solve(plan.hallway, start, most_changes: most_changes) else return false
  var keep_clear = Set.of(plan.squares)
  while job.count_changes(solution) < changes {
    square =
      rng.choice(footprint(plan, start, solution).difference(keep_clear).keys()) else return false
    plan.hallway.rows[square.y][square.x] = :furniture
    if solver.solve(plan.hallway, start, most_changes: most_changes) is some(harder) {
      solution = harder
    } else {
      plan.hallway.rows[square.y][square.x] = :floor
      keep_clear.add(square)
    }
  }

  true
}

// The squares of the floor that a solution puts a letter on.
fn footprint(plan: Plan, start: Load, solution: [Move]) -> Set<Square> {
  var load = start, squares = Set<Square>()
  for move in solution {
    load = load.after(plan.hallway, move) else panic("the solver's move was refused")
    squares.extend(load.squares.filter(square => plan.hallway.at(square) == :floor))
  }

  squares
}
