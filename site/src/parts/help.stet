import icons { Icon }
import widgets/dialog
import widgets/shortcuts
import ../picture/canvas { Point }
import ../picture/word { Word }
import ../state/keys

pub view Help(on.close) {
  <dialog.Dialog class="help" aria-label="How to play" on.close={on.close()}>
    <header>
      <h2>"How to play"</h2>
      <button class="ghost icon" aria-label="Close" on.click={on.close()}>
        <Icon name={icons.x}/>
      </button>
    </header>
    <p>"Help Alf and Zoe get every letter onto the stairs. It will never go as it's spelled."</p>
    <div class="lessons">
      <Lesson title="Slide" word="CHEST" bend={none}>
        "Drag any letter, or use the arrows. The whole word moves, and keeps its shape."
      </Lesson>
      <Lesson title="Swing" word="CHEST" bend={2}>
        "A, E, I, O and U are hinges. Drag a mover, or press a round button. An end can pass over furniture, but not through a wall."
      </Lesson>
      <Lesson title="Change" word="CHEAT" bend={3}>
        "Change one letter to make another word, with other hinges. A bent vowel can't become a consonant."
      </Lesson>
    </div>
    <p>"Par is the fewest changes that will do. Slides, swings and Undo are free."</p>
    <details>
      <summary>"Keys"</summary>
      <p>"Press 1 to 7 to pick a letter. Then type its replacement, or swing an end around it."</p>
      <shortcuts.Sheet commands={keys.commands}/>
    </details>
  </dialog.Dialog>
}

view Lesson(title: Str, word: Str, bend: Int?, children: view()) {
  <section>
    <svg viewBox="-75 -185 390 240" aria-hidden="true">
      <Word word={word} points={List.filled_by(word.size, at => place(at, bend else word.size))}/>
    </svg>
    <h3>{title}</h3>
    <p>children()</p>
  </section>
}

// The word runs to the right as far as its bend, and then upward.
fn place(at: Int, bend: Int) -> Point {
  Point { x: F64(min(at, bend)) * canvas.unit, y: F64(-max(at - bend, 0)) * canvas.unit }
}
