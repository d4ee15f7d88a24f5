// The end of a job: a replay of the journey, beside the list of words that the load became.
import ../picture/canvas { line_through }
import ../picture/motion
import ../picture/scenery { Scenery }
import ../picture/word { Word }
import ../rules/assignment { Assignment }
import ../rules/journey { Journey }
import ../rules/logbook { Star }
import ../state/game
import ../state/replay
import ../state/schedule
import ./ladder { ReplayLadder }
import ./star { StarShape }
import ./toolbar { ReplayToolbar }

pub view Delivery(trip: Journey) {
  task start { replay.begin() }

  task play {
    run while replay.is_playing

    await replay.play(trip)
  }

  <main>
    <section class="hall">
      <Replay trip={trip}/>
      <ReplayToolbar length={trip.moves.size}/>
    </section>
    <aside class="clipboard">
      <Receipt trip={trip}/>
      <ReplayLadder rungs={trip.ladder()}/>
      <Onward/>
    </aside>
  </main>
}

view Replay(trip: Journey) {
  live hallway = trip.job.hallway
  live sprite = motion.along(trip, replay.playhead)

  <svg
    class="board"
    viewBox={canvas.view_box(@hallway)}
    role="img"
    aria-label="A replay of the journey"
  >
    <Scenery hallway={@hallway}/>
    <Trail trip={trip} at={0}/>
    <Trail trip={trip} at={@sprite.points.size - 1}/>
    <Word word={@sprite.word} points={@sprite.points}/>
  </svg>
}

// The path of the mover who holds letter `at`.
view Trail(trip: Journey, at: Int) {
  <path
    class="trail"
    class.first={at == 0}
    d={line_through(motion.trail(trip, at, replay.playhead))}
  />
}

view Receipt(trip: Journey) {
  <section class="receipt">
    <h2>"Delivered"</h2>
    <p class="verdict">{verdict(trip.job.start.word, trip.load().word)}</p>
    <ul class="stars">
      for star in Star.all {
        is_earned = logbook.stars_for(trip, game.had_hint).has(star)
        <li class.missed={not is_earned}>
          <StarShape is_earned={is_earned}/>
          if not is_earned { <span class="sr-only">"Not earned: "</span> }
          {star.reason}
        </li>
      }
    </ul>
    <p class="totals">
      "{trip.changes().with_noun("change", "changes")} · par {trip.job.par()} · {trip.moves.size} moves"
    </p>
  </section>
}

fn verdict(ordered: Str, delivered: Str) -> Text {
  if ordered == delivered {
    return "They ordered {ordered}, and somehow that's what they got."
  }

  "They ordered {ordered}. They signed for {delivered}."
}

view Onward() {
  <div class="onward">
    <button on.click={game.start_over()}>"Carry it again"</button>
    if schedule.next_floor is some(number) {
      <a class="button primary" href={Assignment.floor(number).address()}>"Next floor"</a>
    } else if schedule.current is :odd_job(bulk, _) {
      <button class="primary" on.click={schedule.take_odd_job(bulk)}>"Another job"</button>
    } else {
      <button class="primary" on.click={schedule.take_odd_job(:awkward)}>"Take an odd job"</button>
    }
  </div>
}
