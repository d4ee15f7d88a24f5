// The yardstick, with a mover at each end. It's a thin strip that the word can be seen through.
import ./canvas { Point, line_through }
import ./word { Movers }

pub view FoldingRule(points: [Point], marks: [Int], picked: Int? = none) {
  [first, second, ..] = points else return
  [.., next_to_last, last] = points else return
  line = line_through([first.toward(second, -0.4)] + points + [last.toward(next_to_last, -0.4)])

  <g class="yardstick">
    <Movers points={points}/>
    <g class="strip">
      <path class="edge" d={line}/>
      <path class="face" d={line}/>
      <path class="ticks" d={line}/>
      <path class="middle" d={line}/>
      <path class="joints" d={line}/>
    </g>
    <g>
      for at, point in points key at {
        <g class="yard" transform={point.translation()}>
          if picked == at { <circle class="picked" r="31"/> }
          if marks.has(at) {
            <circle class="rim" r="21"/>
            <circle class="pivot" r="21"/>
          }
        </g>
      }
    </g>
  </g>
}
