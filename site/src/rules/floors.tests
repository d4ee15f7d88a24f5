import ./fingerprint

expect floors.size == count

test "every floor can be offered, and has the par that it was designed for" {
  set_time_limit(120s)
  pars = floors.map(floor => floor.job()?.par() else 0)
  expect pars == [1, 1, 2, 2, 1, 2, 3, 3, 4, 5, 5, 7]
}

test "every flight of stairs is as long as its word" {
  for floor in floors {
    plan = floor.plan()
    expect plan.hallway.squares_of(:stairs).size == plan.word.size
  }
}

// A saved journey has only its floor's number and its moves, so it may not resume on a floor that
// has been redrawn.
test "the floors are drawn as they were when the game came out" {
  expect fingerprint.of(floors.map(floor => floor.drawing)) == "dd1ea8dcc2ed44bf"
}
