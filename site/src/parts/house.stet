// The house from the street, with a window for each floor, and the odd jobs below it.
import ../picture/van { Van }
import ../rules/assignment { Assignment }
import ../rules/floors
import ../rules/odd_jobs { Bulk }
import ../state/saved
import ../state/schedule
import ./modal { Modal }
import ./star { StarShape }

pub view House(on.close) {
  <Modal class="jobs" title="Choose a job" on.close={on.close()}>
    <div class="street">
      <nav class="house" aria-label="Floors">
        for number in reverse 1..=floors.count { <Storey number={number} on.choose={on.close()}/> }
      </nav>
      <section class="odd-jobs">
        <Van/>
        <h3>"Odd jobs"</h3>
        <p>
          "A new hallway every time, drawn and solved on the spot. Send a friend its address, and they get the same one."
        </p>
        for bulk in Bulk.all {
          <button
            aria-label="{bulk.title} job"
            on.click={
              schedule.take_odd_job(bulk)
              on.close()
            }
          >
            <b>{bulk.title}</b>
            <small>"{bulk.letters} letters, {bulk.corners} corners"</small>
          </button>
        }
      </section>
    </div>
  </Modal>
}

view Storey(number: floors.Number, on.choose) {
  live job = Assignment.floor(number)
  live word = floors.get(number).plan().word
  live stars = saved.book.stars_on(number)
  live is_current = schedule.current == @job

  <a
    class="storey"
    href={@job.address()}
    aria-label="Floor {number}, {@word}, {@stars.with_noun("star", "stars")}"
    aria-current={if @is_current { "page" }}
    autofocus={@is_current}
    on.click={on.choose()}
  >
    <span class="floor-number">{number}</span>
    <span class="window" class.lit={@stars > 0}>{@word}</span>
    <span class="stars">
      for nth in 1..=3 { <StarShape is_earned={nth <= @stars}/> }
    </span>
  </a>
}
