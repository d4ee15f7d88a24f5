// The words that the load has been or could be, as the rungs of a ladder.
import ../rules/journey { Rung }
import ../rules/words
import ../state/hands
import ../state/measuring
import ../state/replay
import ./speller { Spelling }

// During play, pressing a word changes to it. `current` is the place of the one that's carried.
pub view Ladder(listed: [Text], current: Int, label: Str) {
  <ol class="ladder flat" aria-label={label}>
    for i, word in listed key i {
      <li aria-current={if i == current { "step" }}>
        <button
          class="plain"
          aria-label="Change to word {i + 1}, {word}"
          disabled={measuring.is_out}
          on.click={hands.change_to(word)}
        >
          <Spelling word={word} changed={changed_letter(listed, i)}/>
        </button>
      </li>
    }
  </ol>
}

// Beside the replay, pressing a word goes to the move that made it.
pub view ReplayLadder(rungs: [Rung]) {
  live listed = rungs.map(rung => rung.word)
  live current = rungs.find_last_where(rung => rung.moves_made <= replay.moves_half_shown)

  // The list keeps up with the replay.
  task show_current {
    restart on @current

    await next_draw()
    Window.scroll_into_view("current-rung")
  }

  <ol class="ladder tall" aria-label="The words so far">
    for i, rung in rungs key i {
      <li
        id={if i == @current { "current-rung" }}
        aria-current={if i == @current { "step" }}
        class.ahead={rung.moves_made > replay.moves_half_shown}
      >
        <button
          class="plain"
          aria-label="Go to word {i + 1}, {rung.word}"
          on.click={replay.go_to(rung.moves_made)}
        >
          <Spelling word={rung.word} changed={changed_letter(@listed, i)}/>
        </button>
      </li>
    }
  </ol>
}

// Where a word differs from the one before it.
fn changed_letter(listed: [Text], i: Int) -> Int? {
  if i == 0 { none } else { words.changed_position(listed[i - 1], listed[i]) }
}
