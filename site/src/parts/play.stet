// The screen while a word is being carried.
import ../rules/journey { Journey }
import ../state/complaints
import ../state/game
import ../state/hints
import ../state/measuring
import ../state/remarks
import ../state/schedule
import ./board { Board }
import ./ladder { Ladder }
import ./measure { Measure }
import ./speech { Speech }
import ./speller { Speller }
import ./toolbar { Toolbar }

pub view Play(trip: Journey) {
  live so_far = trip.ladder().map(rung => rung.word)
  live small_talk = if measuring.stick is some(stick) {
    remarks.on_measuring(trip.job.hallway, stick)
  } else {
    remarks.small_talk(schedule.current, trip)
  }

  <main>
    <section class="hall playing">
      <Board trip={trip}/>
      <Toolbar trip={trip}/>
    </section>
    <aside class="clipboard">
      <Speech remark={complaints.latest else hints.remark else @small_talk}/>
      <Measure trip={trip}/>
      <Speller load={trip.load()}/>
      <section class="so-far">
        <header>
          <h2>"Your ladder"</h2>
          <p class="totals">
            "{trip.changes().with_noun("change", "changes")} · par {trip.job.par()}"
          </p>
        </header>
        <Ladder listed={@so_far} current={@so_far.size - 1} label="The words so far"/>
      </section>
    </aside>
  </main>
}
