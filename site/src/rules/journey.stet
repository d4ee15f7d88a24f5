// One attempt at a job: every move so far, and how the word lay after each.
import ./job { Job }
import ./load { Load, Move, Refusal }
import ./pose
import ./words

pub type Journey {
  pub readonly job: Job,
  pub readonly moves: List<Move>,
  pub readonly loads: List<Load>,
}
  claim @loads.size == @moves.size + 1 and @loads[0] == @job.start
  // Each load comes from the one before it, by a move that the rules allow.
  claim every i in 0..@moves.size { @loads[i].after(@job.hallway, @moves[i]) == @loads[i + 1] }
  claim every load in @loads { pose.fits(@job.hallway, load.squares) }
  // No move comes after the delivery.
  claim every i in 0..@moves.size { not @loads[i].is_on_stairs(@job.hallway) }
  // Playing never swaps the job for another.
  claim every method { @job == old @job }

pub data Step { before: Load, move: Move, after: Load }

// A word that the load became, and how many moves into the journey it did so.
pub data Rung { word: Text, moves_made: Int }

pub fn Journey.new(job: Job) -> Journey { Journey { job, moves: [], loads: [job.start] } }

// Makes saved moves again, up to the first that's refused.
pub fn Journey.resume(job: Job, moves: [Move]) -> Journey {
  claim result.job == job and moves.starts_with(result.moves)
  claim if moves.get(result.moves.size) is some(dropped) {
    result.is_delivered() or result.refusal(dropped) is not none
  }

  var journey = Journey(job)
  for move in moves {
    if not journey.make(move) { break }
  }

  journey
}

pub fn Journey.load(self) -> read Load { @loads[@moves.size] }

pub fn Journey.is_delivered(self) -> Bool {
  claim result == every square in @load().squares { @job.hallway.at(square) == :stairs }

  @load().is_on_stairs(@job.hallway)
}

pub fn Journey.changes(self) -> Int { job.count_changes(@moves) }

pub fn Journey.refusal(self, move: Move) -> Refusal? { @load().refusal(@job.hallway, move) }

pub fn Journey.step(self, index: Int) -> Step {
  Step { before: @loads[index], move: @moves[index], after: @loads[index + 1] }
}

// Returns false if the move is refused, or the word has already been delivered.
pub fn Journey.make(edit self, move: Move) -> Bool {
  claim result == (not old @is_delivered() and old @refusal(move) is none)
  claim if result { @moves == old @moves + [move] } else { identical(self, old self) }

  if @is_delivered() { return false }
  next = @load().after(@job.hallway, move) else return false
  @moves.push(move)
  @loads.push(next)
  true
}

// Takes back the latest move, and returns it.
pub fn Journey.undo(edit self) -> Step? {
  claim @moves == (old @moves)[..max(old @moves.size - 1, 0)]

  if @moves.is_empty() { return none }
  step = @step(@moves.size - 1)
  @moves.truncate(@moves.size - 1)
  @loads.truncate(@loads.size - 1)
  step
}

// The words that the load has been, in order.
pub fn Journey.ladder(self) -> List<Rung> {
  claim result.size == @changes() + 1
  claim result[0].word == @job.start.word and result[result.size - 1].word == @load().word
  claim every i in 1..result.size {
    words.changed_position(result[i - 1].word, result[i].word) is not none
  }

  // Each rung marks the move that made its word out of the one before.
  claim result[0].moves_made == 0
  claim every i in 1..result.size { @leads_between(result[i - 1], result[i]) }

  var rungs: List<Rung> = [Rung { word: @job.start.word, moves_made: 0 }]
  for index, move in @moves {
    invariant rungs.size > 0 and 0 <= rungs[rungs.size - 1].moves_made <= index
    invariant rungs[rungs.size - 1].word == @loads[index].word
    invariant every i in 1..rungs.size { @leads_between(rungs[i - 1], rungs[i]) }

    if move is :respell(word) { rungs.push(Rung { word, moves_made: index + 1 }) }
  }

  rungs
}

spec fn Journey.leads_between(self, lower: Rung, upper: Rung) -> Bool {
  0 <= lower.moves_made < upper.moves_made <= @moves.size
    and @loads[upper.moves_made - 1].word == lower.word
    and @loads[upper.moves_made].word == upper.word
}

// This says where letters may rest without relying on `fits` or the table of grounds.
pub proof fn letters_rest_on_open_ground(trip: Journey, position: Int, at: Int) {
  require 0 <= position < trip.loads.size and 0 <= at < trip.loads[position].squares.size

  spec squares = trip.loads[position].squares
  claim trip.job.hallway.rows.get(squares[at].y)?.get(squares[at].x) is some(:floor | :stairs)
  claim every other, square in squares { other == at or square != squares[at] }
  claim if at > 0 {
    (squares[at].x - squares[at - 1].x).abs() + (squares[at].y - squares[at - 1].y).abs() == 1
  }
}

// Allowed moves lead back through every position to the start, which the job has solved. So the
// word can never get stuck, and there's always a hint to give.
pub proof fn can_be_retraced(trip: Journey, index: Int) {
  require 0 <= index < trip.moves.size
  claim trip.loads[index + 1].after(
    trip.job.hallway,
    load.reversal(trip.loads[index], trip.moves[index]),
  ) == trip.loads[index]

  load.moves_can_be_reversed(
    trip.loads[index],
    trip.job.hallway,
    trip.moves[index],
    trip.loads[index + 1],
  )
}
