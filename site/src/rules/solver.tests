import random
import ./drawing
import ./floors
import ./hallway { Ground }
import ./odd_jobs { Bulk }
import ./pose

// Plays the moves by the game's own rules, and counts the changes on the way to the stairs.
fn changes_to_deliver(hallway: Hallway, start: Load, moves: [Move]) -> Int {
  var load = start
  for move in moves {
    load = load.after(hallway, move) else panic("a move was refused")
  }

  expect load.is_on_stairs(hallway)
  moves.count(move => move is :respell(_))
}

// The slow and obvious search, which tries every move with every word in every pose.
fn fewest_changes(hallway: Hallway, start: Load, most_changes: Int) -> Int? {
  var seen = Set.of([start]), done = 0
  carries = pose.carries(List.filled_by(start.word.size, at => at))
  for changes in 0..=most_changes {
    first_new = done
    while done < seen.size {
      load = copy seen.key_at(done)
      if load.is_on_stairs(hallway) { return changes }
      for carry in carries { seen.add(load.after(hallway, :carry(carry)) else continue) }

      done += 1
    }

    if changes == most_changes { break }
    for load in seen.keys()[first_new..] {
      for word in words.neighbors(load.word) {
        seen.add(load.after(hallway, :respell(word)) else continue)
      }
    }
  }

  none
}

const corner = """
  ####=..
  ####=..
  ####=..
  ####=..
  ####=..
  ##.....
  CRUMB..
  ##.....
  ##.....
  """

test "a hallway with no stairs has no solution" {
  (hallway, start) = drawing.read("PLANT..")
  expect solve(hallway, start) is none
}

test "a straight hallway takes slides alone" {
  (hallway, start) = drawing.read("PLANT=====")
  expect solve(hallway, start) == List.filled(5, Move.carry(:slide(:right)))
}

test "the solver agrees with the slow search on cluttered corners" {
  set_time_limit(120s)
  var rng = random.new(1), answers = Set<Int?>()
  for _ in 0..200 {
    word = rng.choice(["STAMP", "BUNCH", "BENCH", "NORTH", "SCRAP"]) else panic("no words")
    (open, start) = drawing.read(corner.replace("CRUMB", word))
    var hallway = copy open
    for square in rng.sample(open.squares_of(:floor), 8) {
      if start.squares.has(square) { continue }
      hallway.rows[square.y][square.x] = if rng.chance(0.5) { Ground.wall } else { :furniture }
    }

    found =
      solve(hallway, start, most_changes: 2).map(moves => changes_to_deliver(hallway, start, moves))
    expect found == fewest_changes(hallway, start, 2)
    answers.add(found)
  }

  // The sample is only worth something if it has every kind of answer.
  expect answers.size == 4
}

test "every floor's par is the fewest changes that the slow search needs" {
  set_time_limit(120s)
  job = floors.get(floors.Number(each(1..=floors.count))).job() else panic("it can't be offered")
  expect fewest_changes(job.hallway, job.start, job.par()) == job.par()
}

test "an odd job's par is the fewest changes that the slow search needs" {
  set_time_limit(120s)
  job = odd_jobs.make(each(Bulk.small, Bulk.heavy, Bulk.awkward), each(1..=10))
  expect fewest_changes(job.hallway, job.start, job.par()) == job.par()
}
