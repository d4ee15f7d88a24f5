import ../rules/floors

test "every move is drawn from where the word was to where it ends up" {
  job = floors.get(7).job() else panic("the floor can't be offered")
  trip = Journey.resume(job, job.solution)
  for index in 0..trip.moves.size {
    step = trip.step(index)
    for (progress, load) in [(0.0, step.before), (1.0, step.after)] {
      sprite = during(step, progress)
      expect sprite.word == load.word
      expect sprite.points.map(point => point.square()) == load.squares
    }
  }
}
