// The hallway while it's being played.
import ../picture/canvas { middle_of }
import ../picture/motion
import ../picture/scenery { Scenery }
import ../picture/word { Word }
import ../rules/journey { Journey }
import ../state/game
import ../state/stage

pub view Board(trip: Journey) {
  live hallway = trip.job.hallway
  live sprite = stage.sprite else motion.at_rest(trip.load())

  <svg class="board" viewBox={canvas.view_box(@hallway)} role="group" aria-label="The hallway">
    <Scenery hallway={@hallway}/>
    <Word word={@sprite.word} points={@sprite.points} picked={game.picked}/>
    if game.bump is some(bump) {
      <g class="bump" transform={middle_of(bump.square).translation()} key={bump.number}>
        <rect x="-28" y="-28" width="56" height="56" rx="10"/>
      </g>
    }
  </svg>
}
