// A job is a hallway that's fit to be offered. The page can only play a Job, and only this file can
// make one, so it doesn't matter where a plan came from or whether the solver is right.
import ./hallway { Hallway, Plan }
import ./load { Load, Move }
import ./pose
import ./solver
import ./words

pub type Job {
  pub readonly hallway: Hallway,
  pub readonly start: Load,
  pub readonly solution: List<Move>,
}
  claim pose.fits(@hallway, @start.squares)
  // The game has solved it.
  claim delivers(@hallway, @start, @solution)
  // The starting word alone can't pass, however long it's carried around.
  claim every moves: List<Move> {
    if delivers(@hallway, @start, moves) { count_changes(moves) > 0 }
  }

// Returns none if the solver finds no way through within `most_changes`, or if the starting word
// can pass as it is.
pub fn Job.check(plan: Plan, most_changes: Int = Int.max_value()) -> Job? {
  claim if result is some(job) {
    job.hallway == plan.hallway
      and job.start.word == plan.word
      and job.start.squares == plan.squares
  }

  hallway = plan.hallway
  start = try Load.of(plan.word, plan.squares)
  if not pose.fits(hallway, start.squares) { return none }

  solution = try solver.solve(hallway, start, most_changes: most_changes)
  if not delivers(hallway, start, solution) { return none }

  within_reach = carried_everywhere(hallway, start)
  if within_reach.any(load => load.is_on_stairs(hallway)) { return none }
  prove every moves: List<Move> {
    if delivers(hallway, start, moves) { count_changes(moves) > 0 }
  } by {
    carrying_stays_within(hallway, start, within_reach, moves)
  }

  Job { hallway, start, solution }
}

// The number of spelling changes to aim for.
pub fn Job.par(self) -> Int { count_changes(@solution) }

pub fn count_changes(moves: [Move]) -> Int { moves.count(move => move is :respell(_)) }

// Where a series of moves ends, or none if one of them is refused.
pub fn followed(hallway: Hallway, start: Load, moves: [Move]) -> Load? {
  last = moves.last() else return copy start
  (try followed(hallway, start, moves[..moves.size - 1])).after(hallway, last)
}

pub fn delivers(hallway: Hallway, start: Load, moves: [Move]) -> Bool {
  followed(hallway, start, moves) is some(end) and end.is_on_stairs(hallway)
}

// Every way that the word can come to lie without a change of spelling.
fn carried_everywhere(hallway: Hallway, start: Load) -> Set<Load> {
  claim result.has(start) and is_closed(hallway, result)

  var found = Set.of([start]), done = 0
  while done < found.size {
    invariant found.has(start) and 0 <= done <= found.size
    invariant every i in 0..done { carries_stay_in(hallway, found.key_at(i), found) }

    load = copy found.key_at(done)
    add_carries(edit found, hallway, load)
    done += 1
  }

  found
}

fn add_carries(edit found: Set<Load>, hallway: Hallway, load: Load) {
  claim carries_stay_in(hallway, load, found)
  claim found.keys().starts_with(old found.keys())

  carries = pose.carries(words.hinges(load.word))
  for at, carry in carries {
    invariant every tried in carries[..at] { carry_stays_in(hallway, load, tried, found) }

    if load.after(hallway, :carry(carry)) is some(next) { found.add(next) }
  }
}

spec fn carries_stay_in(hallway: Hallway, load: Load, loads: Set<Load>) -> Bool {
  every carry: pose.Carry { carry_stays_in(hallway, load, carry, loads) }
}

spec fn carry_stays_in(hallway: Hallway, load: Load, carry: pose.Carry, loads: Set<Load>) -> Bool {
  if load.after(hallway, :carry(carry)) is some(next) { loads.has(next) } else { true }
}

// No carry of any kind leads out of the set.
spec fn is_closed(hallway: Hallway, loads: Set<Load>) -> Bool {
  every load in loads { carries_stay_in(hallway, load, loads) }
}

proof fn carrying_stays_within(hallway: Hallway, start: Load, loads: Set<Load>, moves: [Move]) {
  require loads.has(start) and is_closed(hallway, loads)
  claim if count_changes(moves) == 0 and followed(hallway, start, moves) is some(end) {
    loads.has(end)
  }

  if moves.size > 0 {
    carrying_stays_within(hallway, start, loads, moves[..moves.size - 1])
  }
}
