import ./parts/board { Board }
import ./parts/speech { Speech }
import ./parts/speller { Speller }
import ./parts/toolbar { Toolbar }
import ./state/game
import ./state/keys

view Page() {
  <div class="page dark" on.keydown={keys.press(event)}>
    <header class="masthead">
      <h1>"Carry the Word Ladder"</h1>
    </header>
    if game.trip is some(trip) {
      <main>
        <section class="hall">
          <Board trip={trip}/>
          <Toolbar trip={trip}/>
        </section>
        <aside class="clipboard">
          <Speech remark={game.remark}/>
          <Speller load={trip.load()}/>
        </aside>
      </main>
    }
  </div>
}
