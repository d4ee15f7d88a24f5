// The word, with a mover at each end. Consonants are blocks on a stiff beam, and vowels are brass.
import ../rules/pose { End }
import ../rules/words
import ./canvas { Point, line_through }

pub view Word(word: Str, points: [Point], picked: Int? = none, is_put_down: Bool = false) {
  [_, second, ..] = points else return

  <g class="word" class.faint={is_put_down}>
    <path class="shadow" d={line_through(points)}/>
    if not is_put_down { <Movers points={points}/> }
    <path class="beam" d={line_through(points)}/>
    <g>
      for at, point in points key at {
        // A consonant is always in line with its neighbors, so either of them gives its angle.
        degrees = point.degrees_to(if at == 0 { second } else { points[at - 1] })
        <g class="letter" transform={point.translation()}>
          if picked == at { <circle class="picked" r="34"/> }
          <Tile
            letter={word[at]}
            degrees={degrees}
            is_hinge={words.is_hinge(word, at)}
            key={word[at]}
          />
        </g>
      }
    </g>
  </g>
}

view Tile(letter: u8, degrees: F64, is_hinge: Bool) {
  <g class="tile">
    if is_hinge {
      <circle class="brass hinge" r="27"/>
      <circle class="rivets" r="22.5" transform="rotate({degrees})"/>
    } else {
      <rect
        class={if words.is_vowel(letter) { "brass" } else { "block" }}
        x="-26"
        y="-23"
        width="52"
        height="46"
        rx="5"
        transform="rotate({degrees.round()})"
      />
    }
    <text>"{Char(letter)}"</text>
  </g>
}

pub view Movers(points: [Point]) {
  [first, second, ..] = points else return
  [.., next_to_last, last] = points else return

  <Mover end={:first} letter={first} neighbor={second}/>
  <Mover end={:last} letter={last} neighbor={next_to_last}/>
}

// A mover is drawn to the right of their letter, facing it, and then turned into place.
view Mover(end: End, letter: Point, neighbor: Point) {
  <g
    class="mover {end.name}"
    transform="{letter.translation()} rotate({neighbor.degrees_to(letter)})"
  >
    <path class="arms" d="M 41 -19 Q 30 -31 14 -27 M 41 19 Q 30 31 14 27"/>
    <circle class="skin" cx="11" cy="-26" r="5.5"/>
    <circle class="skin" cx="11" cy="26" r="5.5"/>
    <ellipse class="shoulders" cx="43" rx="11" ry="23"/>
    <circle class="skin" cx="41" r="12.5"/>
    <path class="cap" d="M 36 -10 q -13 10 0 20 z"/>
    <circle class="cap" cx="42" r="11"/>
    <circle class="button" cx="42" r="2.2"/>
  </g>
}
