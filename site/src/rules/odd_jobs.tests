test "an odd job is as hard as its bulk says, and fits the screen" {
  set_time_limit(120s)
  (bulk, number) = (each(Bulk.small, Bulk.heavy, Bulk.awkward), each(1..=4))
  job = make(bulk, number)
  expect job.start.word.size == bulk.letters
  expect bulk.changes <= job.par() <= bulk.changes + 1
  expect job.hallway.squares_of(:stairs).size == bulk.letters
  expect job.hallway.width() <= 15 and job.hallway.height() <= 11
}

test "a number always gives the same job, and another number gives another" {
  expect make(:small, 7) == make(:small, 7)
  expect make(:small, 7).hallway != make(:small, 8).hallway
}
