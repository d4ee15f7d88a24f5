import ./floors

fn bench() -> Job {
  floors.get(1).job() else panic("the first floor can't be offered")
}

test "the ladder lists each word, with the move that made it" {
  moves: List<Move> = [
    :carry(:slide(:right)), :respell("BUNCH"), :carry(:slide(:left)), :respell("LUNCH"),
  ]
  journey = Journey.resume(bench(), moves)
  expect journey.ladder() == [
    Rung { word: "BENCH", moves_made: 0 },
    Rung { word: "BUNCH", moves_made: 2 },
    Rung { word: "LUNCH", moves_made: 4 },
  ]
  expect journey.changes() == 2
}

test "undo takes back one move at a time, and stops at the start" {
  var journey = Journey.resume(bench(), [:carry(:slide(:right)), :respell("BUNCH")])
  expect journey.undo()?.move == :respell("BUNCH")
  expect journey.load().word == "BENCH" and journey.load().squares[0].x == 2
  expect journey.undo() is not none
  expect journey.undo() is none
  expect journey == Journey(bench())
}

test "saved moves are followed only as far as the rules allow" {
  journey = Journey.resume(bench(), [:respell("BUNCH"), :respell("PIANO"), :respell("LUNCH")])
  expect journey.moves == [:respell("BUNCH")]
}

test "a delivered word stays delivered" {
  job = bench()
  var journey = Journey.resume(job, job.solution)
  expect journey.is_delivered()
  expect not journey.make(:carry(:slide(:down)))
}
