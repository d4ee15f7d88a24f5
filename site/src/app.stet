import icons { Icon }
import ./parts/delivery { Delivery }
import ./parts/help { Help }
import ./parts/house { House }
import ./parts/messages { Messages }
import ./parts/play { Play }
import ./picture/van { Van }
import ./state/game
import ./state/keys
import ./state/presses
import ./state/schedule
import ./state/stage

// Whichever button gives a hint, it first asks whether the press was meant for it.
claim before game.note_hint() { presses.is_meant returned true }

view Page() {
  var shows_house = false
  var shows_help = false

  <div
    class="page dark"
    on.keydown={keys.press(event)}
    on.pointerdown={presses.begin_elsewhere(event)}
  >
    <title>"{schedule.current.title()} · Carry the Word Ladder"</title>
    <header class="masthead">
      <hgroup>
        <h1>"Carry the Word Ladder"</h1>
        <p class="wide-only">"It only bends at the vowels."</p>
      </hgroup>
      <button
        aria-haspopup="dialog"
        aria-label="{schedule.current.title()}. Choose a job"
        on.click={@shows_house = true}
      >
        <Icon name={icons.building_2}/>{schedule.current.title()}<Icon name={icons.chevron_down}/>
      </button>
      <button class="ghost icon" aria-label="How to play" on.click={@shows_help = true}>
        <Icon name={icons.circle_question_mark}/>
      </button>
    </header>
    <Messages/>
    <Job/>
    if @shows_house { <House on.close={@shows_house = false}/> }
    if @shows_help { <Help on.close={@shows_help = false}/> }
  </div>
}

view Job() {
  if game.trip is some(trip) {
    if trip.is_delivered() and stage.is_still {
      // Another tab's delivery can take this one's place, and needs a replay of its own.
      <Delivery trip={trip} key={trip.moves}/>
    } else {
      <Play trip={trip}/>
    }
  } else {
    <main class="hall waiting">
      <p role="status">
        if game.is_opening {
          <Van/>
          "Measuring the hallway…"
        } else {
          "This hallway didn't pass inspection. Choose another."
        }
      </p>
    </main>
  }
}
