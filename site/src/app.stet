import ./picture/canvas
import ./picture/scenery { Scenery }
import ./picture/word { Word }
import ./rules/floors

view Page() {
  live job = floors.get(1).job()

  <main class="game dark">
    <h1>"Carry the Word Ladder"</h1>
    if @job is some(job) {
      <svg viewBox={canvas.view_box(job.hallway)} role="img" aria-label="The hallway">
        <Scenery hallway={job.hallway}/>
        <Word word={job.start.word} points={job.start.squares.map(canvas.middle_of)}/>
      </svg>
    }
  </main>
}
