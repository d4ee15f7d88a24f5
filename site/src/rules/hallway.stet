// The floor plan that a word is carried through.
import ./grid { Square }

// A letter can be lifted over furniture during a swing, but it can't be put down there.
pub table Ground | mark: u8 | holds_a_letter: Bool {
  wall           | '#'      | false
  furniture      | 'o'      | false
  floor          | '.'      | true
  stairs         | '='      | true
}

// Everything outside the rows counts as wall.
pub data Hallway { rows: List<List<Ground>> }

pub fn Hallway.height(self) -> Int { @rows.size }

pub fn Hallway.width(self) -> Int { @rows.map(row => row.size).max() else 0 }

pub fn Hallway.at(self, square: Square) -> Ground {
  row = @rows.get(square.y) else return :wall
  row.get(square.x) else :wall
}

// The squares of one kind, in reading order.
pub fn Hallway.squares_of(self, wanted: Ground) -> List<Square> {
  var found = List<Square>()
  for y, row in @rows {
    for x, ground in row {
      if ground == wanted { found.push(Square { x, y }) }
    }
  }

  found
}

// A hallway, and the word that's waiting in it. Nothing has checked it yet.
pub data Plan { hallway: Hallway, word: Text, squares: List<Square> }

// Reads a drawing that's made of each Ground's mark. The word is written on the floor in capitals,
// across or down.
pub fn Plan.read(drawing: Str) -> Plan {
  var plan = Plan { hallway: Hallway { rows: [] }, word: "", squares: [] }
  for y, line in drawing.lines() {
    plan.hallway.rows.push(line.bytes.map(ground_for))
    for x, mark in line.bytes {
      if mark is not 'A'..='Z' { continue }
      plan.word.push(mark)
      plan.squares.push(Square { x, y })
    }
  }

  plan
}

fn ground_for(mark: u8) -> Ground {
  if mark is 'A'..='Z' { return :floor }
  Ground.all.first_where(ground => ground.mark == mark) else :wall
}
