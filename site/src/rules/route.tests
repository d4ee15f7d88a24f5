import random
import ./floors
import ./journey { Journey }
import ./pose
import ./words

test "there's a route from wherever a wandering player has got to" {
  set_time_limit(120s)
  number = each(1..=floors.count)
  job = floors.get(floors.Number(number)).job() else panic("the floor can't be offered")
  var trip = Journey(job), rng = random.new(number)
  for _ in 0..300 {
    word = copy trip.load().word
    carries = pose.carries(words.hinges(word)).map(carry => Move.carry(carry))
    changes = words.neighbors(word).map(other => Move.respell(other))
    _ = trip.make(rng.choice(if rng.chance(0.1) { changes } else { carries }) else continue)
  }

  route = Route.find(job.hallway, trip.load())
  while not trip.is_delivered() {
    rest = route.rest_from(job.hallway, trip.load()) else panic("the word left its route")
    expect trip.make(rest[0])
  }
}
