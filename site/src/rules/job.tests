// The corner is too tight for an arm of three letters, so the word needs a hinge in its middle.
fn corner(word: Str) -> Plan {
  Plan.read("""
    #####=##
    #####=##
    #####=##
    #####=##
    #####=##
    #####...
    {word}...
    ###.....
    ###.....
    """)
}

test "a hallway is a job if it can be solved, and only with a change of spelling" {
  job = Job.check(corner("BUNCH")) else panic("it was turned down")
  expect job.par() == 2  // BUNCH, BENCH, BEACH.
  expect job.start.word == "BUNCH"
}

test "a hallway that the starting word can pass is turned down" {
  expect Job.check(corner("PLANT")) is none
}

test "a hallway that no word can pass is turned down" {
  expect Job.check(Plan.read("PLANT.#=====")) is none
}

test "a hallway that takes too many changes is turned down" {
  expect Job.check(corner("BUNCH"), most_changes: 1) is none
}

test "a plan is turned down if its word isn't built in, is in pieces, or is bent at a consonant" {
  expect Job.check(corner("BXNCH")) is none
  expect Job.check(Plan.read("PL.ANT=====")) is none
  expect Job.check(Plan.read("PL\n#A\n#N\n#T=====")) is none
}
