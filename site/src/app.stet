import ./parts/delivery { Delivery }
import ./parts/play { Play }
import ./state/game
import ./state/keys
import ./state/stage

view Page() {
  <div class="page dark" on.keydown={keys.press(event)}>
    <header class="masthead">
      <h1>"Carry the Word Ladder"</h1>
    </header>
    if game.trip is some(trip) {
      if trip.is_delivered() and stage.is_still {
        <Delivery trip={trip}/>
      } else {
        <Play trip={trip}/>
      }
    }
  </div>
}
