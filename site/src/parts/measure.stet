// The yardstick's buttons and its marks, and the words that have those hinges.
import icons { Icon }
import ../rules/journey { Journey }
import ../state/findings
import ../state/measuring
import ./hint_button { HintButton }
import ./ladder { Ladder }
import ./nearest_words { NearestWords }

pub view Measure(trip: Journey) {
  <section class="measure" tabindex="-1" aria-label="Measuring up">
    <div class="buttons">
      <button disabled={trip.is_delivered()} on.click={measuring.take_out_or_put_away()}>
        <Icon name={icons.ruler}/>
        if measuring.is_out { "Put it away" } else { "Measure up" }
      </button>
      if not measuring.is_out and not measuring.marks.is_empty() {
        <button on.click={measuring.clear_marks()}>"Clear marks"</button>
      }
    </div>
    if measuring.is_out or not measuring.marks.is_empty() { <Marks size={trip.load().word.size}/> }
    if findings.finding is some(finding) {
      <NearestWords finding={finding} word={trip.load().word}/>
    }
    if findings.can_show_way {
      <div class="buttons">
        <HintButton gives={:whole_way} class="show-way" aria-describedby="cost-of-way">
          <Icon name={icons.lightbulb}/>"Show the way"
        </HintButton>
        <small id="cost-of-way">"Counts as a hint"</small>
      </div>
    }
    <div class="way" aria-live="polite">
      if findings.shown_way is some(way) {
        <Ladder listed={way.words} current={way.reached} label="The way there"/>
      }
    </div>
  </section>
}

// The yardstick laid out straight. It can only be marked while it's out.
view Marks(size: Int) {
  <div class="marks" role="group" aria-label="Marks">
    for at in 0..size {
      <button
        class="plain"
        class.tip={at == 0 or at == size - 1}
        aria-label="Hinge at square {at + 1}"
        aria-pressed={measuring.marks.has(at)}
        disabled={not measuring.is_out}
        on.click={measuring.toggle_mark(at)}
      >
        <span>{at + 1}</span>
      </button>
    }
  </div>
}
