// The words that the load can become with one change.
import icons { Icon }
import ../rules/load { Load }
import ../rules/options { Effect, Option }
import ../rules/words
import ../state/hands
import ../state/hints
import ../state/measuring
import ../state/picking

pub view Speller(load: Load) {
  live all = options.for_load(load)

  <section class="speller" tabindex="-1" aria-label="Spelling changes">
    <h2>"Change one letter of {load.word}"</h2>
    for effect in Effect.all {
      group = @all.filter(option => option.effect == effect)
      if group.is_empty() and effect != :adds_hinge { continue }
      <div class={effect.name} role="group" aria-label={effect.title}>
        <h3>{effect.title}</h3>
        <div class="options">
          for option in group { <OptionButton option={option}/> }
          if group.is_empty() {
            <p class="muted">"None from this word."</p>
          }
        </div>
      </div>
    }
  </section>
}

view OptionButton(option: Option) {
  <button
    class="plain option"
    class.locked={option.is_locked}
    class.hinted={hints.move == :respell(option.word)}
    class.picked={picking.picked == option.at}
    aria-label={if option.is_locked { "{option.word}, locked by a bend" } else { option.word }}
    disabled={measuring.is_out}
    on.click={hands.respell(option.word)}
  >
    <Spelling word={option.word} changed={option.at}/>
    if option.is_locked { <Icon name={icons.lock}/> }
  </button>
}

// A word with its hinges in brass, and a line under the letter that changed.
pub view Spelling(word: Str, changed: Int?) {
  <span class="spelling">
    for at, letter in word.bytes key at {
      <span class.brass={words.is_hinge(word, at)} class.changed={changed == at}>
        "{Char(letter)}"
      </span>
    }
  </span>
}
