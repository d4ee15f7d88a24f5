import test_tabs { BrowserTab, css, wait }
import ../helpers { at_the_corner, place_of, press_all, settle }
import ../rules/floors
import ../rules/grid { Square }

test "every move is drawn from where the word was to where it ends up" {
  job = floors.get(7).job() else panic("the floor can't be offered")
  trip = Journey.resume(job, job.solution)
  for index in 0..trip.moves.size {
    step = trip.step(index)
    for (progress, load) in [(0.0, step.before), (1.0, step.after)] {
      sprite = during(step, progress)
      expect sprite.word == load.word
      expect sprite.points.map(point => point.square()) == load.squares
    }
  }
}

fn solved(number: Int) -> Journey {
  job = floors.get(floors.Number(number)).job() else panic("the floor can't be offered")
  Journey.resume(job, job.solution)
}

fn frames_of(step: Step) -> List<Sprite> {
  List.filled_by(501, frame => during(step, F64(frame) / 500.0))
}

test "each letter is drawn over just the squares that the rules look at, and never turns back" {
  set_time_limit(120s)
  trip = solved(each(1..=floors.count))
  for index in 0..trip.moves.size {
    step = trip.step(index)
    frames = frames_of(step)
    for at, from in step.before.squares {
      (to, path) = (step.after.squares[at], frames.map(frame => frame.points[at]))
      expected: List<Square> = match step.move {
        :carry(:swing(swing)) if from != to =>
          from.arc(step.before.squares[swing.hinge], swing.turn)
        else => [from, to]
      }

      expect Set.of(path.map(point => point.square())) == Set.of(expected)
      gaps = path.map(point => point.distance_to(middle_of(to)))
      expect every frame in 1..gaps.size { gaps[frame] <= gaps[frame - 1] }
    }

    // The word doesn't stretch or come apart on the way.
    for frame in frames {
      expect every at in 1..frame.points.size {
        (frame.points[at].distance_to(frame.points[at - 1]) - canvas.unit).abs() < 0.001
      }
    }
  }
}

test "the replay draws each move as the play does, and its trails keep out of the walls" {
  set_time_limit(120s)
  trip = solved(each(1..=floors.count))
  for index in 0..trip.moves.size {
    for part in [0.0, 0.25, 0.5, 0.75] {
      expect along(trip, F64(index) + part) == during(trip.step(index), part)
    }
  }

  for at in [0, trip.job.start.word.size - 1] {
    points = trail(trip, at, F64(trip.moves.size))
    for i in 1..points.size {
      for point in [points[i - 1].toward(points[i], 0.5), points[i]] {
        expect trip.job.hallway.at(point.square()) != :wall
      }
    }
  }
}

test "a change that's made while moves are being drawn shows in its turn, and so does its undoing"
    with test_tabs {
  tab = at_the_corner("3 a , . n")
  always(() => is_drawn_lawfully(tab), () => settle())
  press_all(tab, "ctrl+z ctrl+z ctrl+z ctrl+z")
  always(() => is_drawn_lawfully(tab), () => settle())
}

// The word in that test is BENCH until it reaches the corner, and BEACH whenever it's bent.
fn is_drawn_lawfully(tab: BrowserTab) -> Bool {
  word = tab.texts(css(".word .letter")).join("")
  (x, y) = place_of(tab, css(".word .letter:last-of-type"))
  if y != 6 { word == "BEACH" } else { x == 10 or word == "BENCH" }
}

// The squares that the word's last letter is drawn over in the next second, in order.
fn path_of_last_letter(tab: BrowserTab) -> List<(Int, Int)> {
  var path = List<(Int, Int)>()
  for _ in 0..100 {
    place = place_of(tab, css(".word .letter:last-of-type"))
    if path.last() != place { path.push(place) }
    wait(10ms)
  }

  path
}

test "the page draws a swing by its quarter circle, in play, undone and replayed" with test_tabs {
  quarter_circle: List<(Int, Int)> = [(10, 6), (10, 5), (9, 5), (9, 4), (8, 4)]
  tab = at_the_corner("3 a")
  settle()
  tab.press(",")
  expect path_of_last_letter(tab) == quarter_circle
  tab.click("Undo")
  expect path_of_last_letter(tab) == quarter_circle.reversed()

  press_all(tab, ", [ up up up up")
  settle()
  tab.type("Move", "6")
  tab.click("Play")
  expect path_of_last_letter(tab) == quarter_circle
}
