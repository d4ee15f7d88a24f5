import widgets/shortcuts
import ../picture/canvas { Point }
import ../picture/folding_rule { FoldingRule }
import ../picture/word { Word }
import ../state/keys
import ./modal { Modal }

pub view Help(on.close) {
  <Modal class="help" title="How to play" on.close={on.close()}>
    <p>"Help Alf and Zoe get every letter onto the stairs. It will never go as it's spelled."</p>
    <div class="lessons">
      <Lesson title="Slide" word="CHEST" bend={none}>
        "Drag any letter, or use the arrows. The whole word moves, and keeps its shape."
      </Lesson>
      <Lesson title="Swing" word="CHEST" bend={2}>
        "A, E, I, O and U are hinges. Drag a mover, or press a round button. An end can pass over furniture, but not through a wall."
      </Lesson>
      <Lesson title="Change" word="CHEAT" bend={3}>
        "Change one letter to make another word, with other hinges. A bent vowel can't become a consonant."
      </Lesson>
      <MeasuringLesson/>
    </div>
    <p>
      "Press a word in the shown way or in Your ladder to change to it, if it's one letter away. Going back like that isn't an Undo, so it counts as a change."
    </p>
    <p>"Par is the fewest changes that will do. Slides, swings, Undo and measuring are free."</p>
    <details>
      <summary>"Keys"</summary>
      <p>
        "Press 1 to 7 to pick a letter. Then type its replacement, or swing an end around it. The same keys pick a square of the yardstick."
      </p>
      <shortcuts.Sheet commands={keys.commands}/>
    </details>
  </Modal>
}

view Lesson(title: Str, word: Str, bend: Int?, children: view()) {
  <section>
    <svg viewBox="-75 -185 390 240" aria-hidden="true">
      <Word word={word} points={List.filled_by(word.size, at => place(at, bend else word.size))}/>
    </svg>
    <h3>{title}</h3>
    <p>children()</p>
  </section>
}

view MeasuringLesson() {
  <svg viewBox="-75 -185 390 240" aria-hidden="true">
    <FoldingRule points={List.filled_by(5, at => place(at, 2))} marks={[2]}/>
  </svg>
  <section class="measuring">
    <h3>"Measure up"</h3>
    <p>
      "Not sure which hinges a corner needs? Measure up lays a yardstick on the word. Press its squares to mark hinges, and slide and swing it to see if it would go. Put it away, and the word is where you left it."
    </p>
    <p>
      "While there are marks, you're told the nearest words that have those hinges. Show the way lists the changes to one of them, and counts as a hint."
    </p>
  </section>
}

// The word runs to the right as far as its bend, and then upward.
fn place(at: Int, bend: Int) -> Point {
  Point { x: F64(min(at, bend)) * canvas.unit, y: F64(-max(at - bend, 0)) * canvas.unit }
}
