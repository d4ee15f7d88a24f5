import ./drawing
import ./floors
import ./grid { Turn }
import ./pose { End, Swing }

fn swing(hinge: Int, end: End, turn: Turn) -> Move { :carry(:swing(Swing { hinge, end, turn })) }

fn places(load: Load?) -> List<(Int, Int)>? {
  (try load).squares.map(square => (square.x, square.y))
}

const room = """
  ......
  ......
  BEAST.
  ......
  ......
  """

test "a slide moves every letter by one square, unless a wall is in the way" {
  (hallway, load) = drawing.read(room)
  expect places(load.after(hallway, :carry(:slide(:down))))
    == [(0, 3), (1, 3), (2, 3), (3, 3), (4, 3)]
  expect load.refusal(hallway, :carry(:slide(:left))) == :blocked(:wall(Square { x: -1, y: 2 }))
}

test "a swing turns one end around a vowel, and leaves the other where it is" {
  (hallway, load) = drawing.read(room)
  expect places(load.after(hallway, swing(2, :last, :clockwise)))
    == [(0, 2), (1, 2), (2, 2), (2, 3), (2, 4)]
  expect places(load.after(hallway, swing(1, :first, :clockwise)))
    == [(1, 1), (1, 2), (2, 2), (3, 2), (4, 2)]
}

test "nothing swings around a consonant, or a letter that isn't there" {
  (hallway, load) = drawing.read(room)
  at = each(-1, 0, 3, 4, 5)
  expect load.refusal(hallway, swing(at, :last, :clockwise)) == :not_a_hinge(at)
}

test "an end swings over furniture but not through a wall, and can't land on either" {
  (hallway, load) = drawing.read("""
    ..o..
    .....
    BEAST
    o..#.
    .....
    """)
  expect load.after(hallway, swing(1, :first, :counterclockwise)) is not none
  expect load.refusal(hallway, swing(2, :last, :clockwise))
    == :blocked(:wall(Square { x: 3, y: 3 }))
  expect load.refusal(hallway, swing(2, :last, :counterclockwise))
    == :blocked(:furniture(Square { x: 2, y: 0 }))
}

test "a wall stops a swing even if only an inner letter would meet it" {
  (hallway, start) = drawing.read(floors.get(11).drawing)
  var load = start
  for hinge in [1, 2] {
    load = load.after(hallway, swing(hinge, :first, :clockwise)) else panic("refused")
  }

  // The H of HEATER curls in close to the hinge. It's the E after it that meets two walls.
  around_fifth = swing(4, :first, :clockwise)
  expect places(load) == [(2, 3), (2, 2), (1, 2), (1, 3), (1, 4), (1, 5)]
  expect load.refusal(hallway, around_fifth) == :blocked(:wall(Square { x: 3, y: 2 }))

  var widened = copy hallway
  for y in [2, 3] { widened.rows[y][3] = :furniture }
  expect load.refusal(widened, around_fifth) is none
}

test "a word can't fold onto itself" {
  (hallway, load) = drawing.read(room)
  bent = load.after(hallway, swing(2, :last, :clockwise)) else panic("refused")
  expect bent.refusal(hallway, swing(2, :last, :clockwise)) is some(:blocked(:itself(_)))
}

test "a bent vowel can become another vowel, but has to be straightened to become a consonant" {
  (hallway, load) = drawing.read(room)
  bent = load.after(hallway, swing(1, :first, :clockwise)) else panic("refused")
  expect bent.refusal(hallway, :respell("BLAST")) == :bent_vowel(1)
  expect bent.after(hallway, :respell("BOAST"))?.word == "BOAST"
  expect bent.after(hallway, :respell("FEAST"))?.word == "FEAST"
  expect load.after(hallway, :respell("BLAST"))?.word == "BLAST"
}

test "a change has to alter one letter and make a built-in word" {
  (hallway, load) = drawing.read(room)
  expect load.refusal(hallway, :respell(each("BEAST", "COAST", "BEATS", "BEASTS", "")))
    == :not_one_letter
  expect load.refusal(hallway, :respell("BEAXT")) == :unknown_word
}

test "whatever is carried one way can be carried back" (choices: List<u8>) {
  (hallway, start) = drawing.read("""
    ...#....
    .o......
    .BOATED.
    ......o.
    #.......
    ....#...
    """)
  var load = start
  carries = pose.carries(words.hinges(load.word))
  for choice in choices {
    next = load.after(hallway, :carry(carries[Int(choice) % carries.size])) else continue
    expect carries.any(carry => next.after(hallway, :carry(carry)) == load)
    load = next
  }
}
