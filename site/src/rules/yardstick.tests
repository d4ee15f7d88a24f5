import ./drawing
import ./floors
import ./pose { Swing }

fn swing_last_end(hinge: Int) -> Carry { :swing(Swing { hinge, end: :last, turn: :clockwise }) }

const room = """
  ......
  BEAST.
  ......
  ......
  """

test "the yardstick comes out marked as before and at the word's bends, and not at its other vowels" {
  (hallway, load) = drawing.read(room)
  expect Yardstick.on(load, []).marks == []
  bent = load.after(hallway, :carry(swing_last_end(2))) else panic("refused")
  expect Yardstick.on(bent, [3]).marks == [2, 3] and Yardstick.on(bent, [2]).marks == [2]
  expect Yardstick.on(bent, []).squares == bent.squares
}

test "any square but the yardstick's ends can be marked, and unmarked unless it's bent" {
  (hallway, load) = drawing.read(room)
  var yardstick = Yardstick.on(load, [])
  expect yardstick.toggle(0) == :on_the_end(0) and yardstick.toggle(4) == :on_the_end(4)
  expect yardstick.toggle(3) is none and yardstick.toggle(1) is none and yardstick.marks == [1, 3]
  expect yardstick.carry(hallway, swing_last_end(3)) is none
  expect yardstick.toggle(3) == :bent(3)
  expect yardstick.toggle(1) is none and yardstick.marks == [3]
}

test "the yardstick doesn't swing at an unmarked square, even over one of the word's vowels" {
  (hallway, load) = drawing.read(room)
  var yardstick = Yardstick.on(load, [3])
  expect yardstick.carry(hallway, swing_last_end(2)) == :not_marked(2)
  expect yardstick.carry(hallway, swing_last_end(0)) == :on_the_end(0)
  expect yardstick.squares == load.squares
}

test "the yardstick goes just where a word with its hinges goes" (
  number: floors.Number,
  choices: List<u8>,
) {
  (hallway, start) = drawing.read(floors.get(number).drawing)
  var load = start, yardstick = Yardstick.on(start, words.hinges(start.word))
  carries = pose.carries(List.filled_by(start.word.size, at => at))
  for choice in choices {
    carry = carries[Int(choice) % carries.size]
    next = load.after(hallway, :carry(carry))
    expect (yardstick.carry(hallway, carry) is none) == (next is not none)
    load = next else load
    expect yardstick.squares == load.squares
  }
}
