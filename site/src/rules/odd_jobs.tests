import ./assignment { last_serial }
import ./fingerprint

test "an odd job is as hard as its bulk says, and fits the screen" {
  set_time_limit(120s)
  (bulk, number) = (each(Bulk.small, Bulk.heavy, Bulk.awkward), each(1..=4))
  job = make(bulk, number)
  expect job.start.word.size == bulk.letters
  expect bulk.changes <= job.par() <= bulk.changes + 1
  expect job.hallway.squares_of(:stairs).size == bulk.letters
  expect job.hallway.width() <= 15 and job.hallway.height() <= 11
}

test "a number always gives the same job, and another number gives another" {
  expect make(:small, 7) == make(:small, 7)
  expect make(:small, 7).hallway != make(:small, 8).hallway
}

// A job as Plan.read would read it.
fn drawing_of(job: Job) -> Text {
  var rows = job.hallway.rows.map(row => row.map(ground => ground.mark))
  for at, square in job.start.squares { rows[square.y][square.x] = job.start.word[at] }
  rows.map(row => row.utf8_lossy()).join("\n")
}

// Addresses that people have shared, and journeys that they've saved, hold only a bulk and a
// number. So these answers must never be brought up to date. A generator that makes other hallways,
// by way of other words, rules or ties in the solver, needs addresses of its own.
test "an address gives the hallway that it gave when the game came out" {
  expect drawing_of(make(:small, 1)) == """
    ...#....
    ...#....
    ........
    .S.#....
    .W.##=##
    #I.##=##
    #N.##=##
    #G.##=##
    #####=##
    """
  expect drawing_of(make(:awkward, last_serial)) == """
    ####....####
    ####.o...o..
    ####........
    ####........
    ####.......o
    #####.###=##
    ..o...o.#=##
    LACKEDo.#=##
    ........#=##
    ####o...#=##
    #########=##
    """
}

// A small edit may change only a few hallways, so this looks at many.
test "forty addresses of each bulk give the hallways and pars that they always have" {
  set_time_limit(120s)
  (bulk, expected) = each(
    (Bulk.small, "2455a2cbe58026ee"),
    (Bulk.heavy, "cb47a8629d3c47ad"),
    (Bulk.awkward, "ce75b6c149f0b26d"),
  )
  jobs = List.filled_by(40, i => make(bulk, 1 + i * 25_000))
  expect fingerprint.of(jobs.map(job => "{drawing_of(job)}\npar {job.par()}")) == expected
}
