// The words that the load has been or could be, as the rungs of a ladder.
import ../rules/journey { Rung }
import ../rules/words
import ../state/hands
import ../state/measuring
import ./speller { Spelling }

// The current rung is the last one that had been reached after `moves_made`. Pressing a word
// changes to it, except beside the replay, where it chooses the move that made the word.
pub view Ladder(
  rungs: [Rung],
  moves_made: Int,
  label: Str = "The words so far",
  is_replay: Bool = false,
  on.choose: Int,
) {
  live current = rungs.find_last_where(rung => rung.moves_made <= moves_made)

  // The list keeps up with the replay.
  task show_current {
    run while is_replay
    restart on @current

    await next_draw()
    Window.scroll_into_view("current-rung")
  }

  <ol class="ladder" class.tall={is_replay} aria-label={label}>
    for i, rung in rungs key i {
      changed = if i == 0 { none } else { words.changed_position(rungs[i - 1].word, rung.word) }
      <li
        id={if is_replay and i == @current { "current-rung" }}
        aria-current={if i == @current { "step" }}
        class.ahead={rung.moves_made > moves_made}
      >
        if is_replay {
          <button
            class="plain"
            aria-label="Go to word {i + 1}, {rung.word}"
            on.click={on.choose(rung.moves_made)}
          >
            <Spelling word={rung.word} changed={changed}/>
          </button>
        } else {
          <button
            class="plain"
            aria-label="Change to word {i + 1}, {rung.word}"
            disabled={measuring.is_out}
            on.click={hands.change_to(rung.word)}
          >
            <Spelling word={rung.word} changed={changed}/>
          </button>
        }
      </li>
    }
  </ol>
}
