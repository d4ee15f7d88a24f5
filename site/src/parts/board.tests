import test_tabs { BrowserTab, css }
import ../helpers {
  across, at_the_corner, mark, marks, open, place_of, places, press_all, remark, settle, spelling,
  yardstick,
}

with test_tabs

const board = css(".board")

// These are in squares, and a square is 60 units wide.
fn point_at(tab: BrowserTab, x: F64, y: F64) { tab.point_at(board, x * 60.0, y * 60.0) }

fn hold(tab: BrowserTab, x: F64, y: F64) {
  point_at(tab, x, y)
  tab.pointer_down()
}

// BEACH lies from (6, 6) to (10, 6), with its A under the stairs.
fn beach_at_the_corner() -> BrowserTab {
  tab = at_the_corner()
  tab.click("BEACH")
  settle()
  tab
}

test "there's a handle at the end of each swing that's clear, and nowhere else" {
  tab = beach_at_the_corner()
  expected = [
    ("Swing Alf counterclockwise around letter 2, E", (7, 7)),
    ("Swing Zoe counterclockwise around letter 3, A", (8, 4)),
    ("Swing Alf counterclockwise around letter 3, A", (8, 8)),
    ("Swing Zoe clockwise around letter 3, A", (8, 8)),
  ]
  expect tab.count(css(".handle")) == expected.size
  for (label, landing) in expected { expect place_of(tab, label) == landing }
}

test "a handle shows its swing as a ghost, and makes it when it's clicked" {
  tab = beach_at_the_corner()
  tab.hover("Swing Zoe counterclockwise around letter 3, A")
  expect tab.texts(css(".ghost-word text")) == ["C", "H"]
  expect place_of(tab, css(".ghost-word g:last-of-type")) == (8, 4)
  tab.click("Swing Zoe counterclockwise around letter 3, A")
  expect places(tab) == [(6, 6), (7, 6), (8, 6), (8, 5), (8, 4)]
  expect tab.count(css(".ghost-word")) == 0
}

test "a ghost goes when a key changes the word under the pointer" {
  tab = beach_at_the_corner()
  tab.hover("Swing Zoe counterclockwise around letter 3, A")
  expect tab.count(css(".ghost-word")) == 1
  press_all(tab, "3 n")
  expect spelling(tab) == "BENCH" and tab.count(css(".ghost-word")) == 0
}

test "two handles on one square can each be clicked" {
  set_time_limit(120s)
  (width, height) = each((1280, 800), (390, 800))
  tab = beach_at_the_corner()
  tab.resize(width, height)
  tab.click("Swing Alf counterclockwise around letter 3, A")
  expect places(tab)[0] == (8, 8)
  tab.click("Undo")
  settle()
  tab.click("Swing Zoe clockwise around letter 3, A")
  expect places(tab)[4] == (8, 8)
}

test "dragging a letter slides the word as far as it will go" {
  tab = open("/")
  hold(tab, 3.0, 6.0)
  point_at(tab, 5.2, 6.1)
  expect places(tab) == across(3, 6)
  point_at(tab, 10.0, 7.0)
  tab.pointer_up()
  expect places(tab) == across(6, 7)
  expect tab.count(css(".word .picked")) == 0

  // The pointer has let go.
  point_at(tab, 7.0, 6.0)
  expect places(tab) == across(6, 7)
}

test "a click on a letter picks it" {
  tab = open("/")
  hold(tab, 3.0, 6.0)
  tab.pointer_up()
  expect tab.texts(css(".letter:has(.picked)")) == ["N"]
  tab.press("a")
  expect spelling(tab) == "BEACH"
}

test "dragging a mover swings their end when the pointer lets go" {
  tab = beach_at_the_corner()
  hold(tab, 5.2, 6.0)
  point_at(tab, 7.0, 7.0)
  expect tab.texts(css(".ghost-word text")) == ["B"] and places(tab) == across(6, 6)
  point_at(tab, 8.0, 8.2)
  tab.pointer_up()
  expect places(tab) == [(8, 8), (8, 7), (8, 6), (9, 6), (10, 6)]
}

test "a mover who's dragged back to where they were stays put, and says what dragging does" {
  tab = beach_at_the_corner()
  hold(tab, 5.2, 6.0)
  point_at(tab, 7.0, 7.0)
  point_at(tab, 5.5, 6.0)
  tab.pointer_up()
  expect places(tab) == across(6, 6)
  expect remark(tab).starts_with("Alf: Drag me round a vowel")
}

test "a mover who's dragged into a wall shows it, and refuses" {
  tab = beach_at_the_corner()
  hold(tab, 5.2, 6.0)
  point_at(tab, 7.0, 5.0)
  expect place_of(tab, css(".ghost-word.blocked .cross")) == (7, 5)
  tab.pointer_up()
  expect places(tab) == across(6, 6)
  expect remark(tab) == "Alf: No room to swing. I'd go through the wall."
}

test "a touch that's interrupted swings nothing" {
  tab = beach_at_the_corner()
  tab.finger_down(board, 312.0, 360.0)
  tab.finger_move(board, 420.0, 420.0)
  expect tab.count(css(".ghost-word")) == 1
  tab.cancel_touch()
  expect places(tab) == across(6, 6) and tab.count(css(".ghost-word")) == 0
}

test "a second finger doesn't take over a drag" {
  tab = open("/")
  tab.finger_down(board, 180.0, 360.0)
  tab.finger_down(board, 480.0, 420.0, finger: 2)
  tab.finger_move(board, 540.0, 420.0, finger: 2)
  tab.finger_up(finger: 2)
  expect places(tab) == across(1, 6)
  tab.finger_move(board, 240.0, 360.0)
  expect places(tab) == across(2, 6)
}

test "a second finger that lands on another letter doesn't take over a drag" {
  tab = open("/")
  tab.finger_down(board, 180.0, 360.0)
  tab.finger_down(board, 60.0, 360.0, finger: 2)
  tab.finger_up(finger: 2)
  tab.finger_move(board, 240.0, 360.0)
  expect places(tab) == across(2, 6)
}

test "a drag ends as it would alone, wherever a second finger comes and goes" {
  set_time_limit(120s)

  // The first finger drags the A down a square, or swings Alf.
  (from, to, expected) = each(
    ((480.0, 360.0), (480.0, 420.0), across(6, 7)),
    ((312.0, 360.0), (480.0, 480.0), [(8, 8), (8, 7), (8, 6), (9, 6), (10, 6)]),
  )

  // The second lands on a letter, on Zoe, on a handle or on the floor.
  stray = each((540.0, 360.0), (645.0, 360.0), (480.0, 240.0), (600.0, 300.0))
  tab = beach_at_the_corner()
  tab.finger_down(board, from.0, from.1)
  for wanders in [false, true] {
    tab.finger_down(board, stray.0, stray.1, finger: 2)
    if wanders { tab.finger_move(board, 600.0, 480.0, finger: 2) }
    tab.finger_up(finger: 2)
  }

  expect places(tab) == across(6, 6) and tab.count(css(".word .picked")) == 0
  tab.finger_move(board, to.0, to.1)
  tab.finger_up()
  expect places(tab) == expected

  // Once the first has let go, any finger can take hold.
  tab.finger_down(board, 480.0, 60.0 * F64(expected[2].1), finger: 2)
  tab.finger_up(finger: 2)
  expect tab.texts(css(".letter:has(.picked)")) == ["A"]
}

test "a dotted track curves from an end of the word to its handle" {
  tab = open("/")

  // The one clear swing lifts B from (1, 6) to (2, 5). An arc's flag of 1 means clockwise.
  expect tab.attribute(css(".track"), "d") == "M 60 360 A 60 60 0 0 1 120 300"
}

test "Alf is drawn at the first letter, and Zoe at the last" {
  tab = open("/")
  expect tab.attribute(css(".mover.first"), "transform")?.starts_with("translate(60 360) ") == true
  expect tab.attribute(css(".mover.last"), "transform")?.starts_with("translate(300 360) ") == true
}

test "a pointer marks, slides and swings the yardstick, and leaves the word where it is" {
  tab = open("/")
  tab.click("Measure up")
  hold(tab, 3.0, 6.0)
  tab.pointer_up()
  hold(tab, 2.0, 6.0)
  point_at(tab, 7.0, 6.0)
  tab.pointer_up()
  expect yardstick(tab) == across(6, 6) and marks(tab) == "3"
  hold(tab, 5.2, 6.0)
  point_at(tab, 8.0, 8.2)
  tab.pointer_up()
  expect yardstick(tab) == [(8, 8), (8, 7), (8, 6), (9, 6), (10, 6)]
  expect places(tab) == across(1, 6)
}

test "a finger marks, slides and swings the yardstick, and leaves the word where it is" {
  tab = open("/")
  tab.tap("Measure up")
  tab.finger_down(board, 180.0, 360.0)
  tab.finger_up()
  tab.finger_down(board, 120.0, 360.0)
  tab.finger_move(board, 420.0, 360.0)
  tab.finger_up()
  settle()
  tab.tap("Swing Zoe counterclockwise around square 3")
  expect yardstick(tab) == [(6, 6), (7, 6), (8, 6), (8, 5), (8, 4)] and marks(tab) == "3"
  expect places(tab) == across(1, 6)
}

test "a mover who's clicked while the yardstick is out says what dragging does" {
  tab = open("/")
  tab.click("Measure up")
  for (name, x) in [("Alf", 0.2), ("Zoe", 5.8)] {
    hold(tab, x, 6.0)
    tab.pointer_up()
    expect remark(tab)
      == "{name}: Drag me round a mark to swing my end. To slide the yardstick, drag a square."
  }

  expect yardstick(tab) == across(1, 6) and marks(tab) == ""
}

test "a drag that began on the yardstick doesn't go on to move the word" {
  tab = open("/")
  tab.click("Measure up")
  mark(tab, 3)
  hold(tab, 2.0, 6.0)
  point_at(tab, 4.0, 6.0)
  tab.press("escape")
  point_at(tab, 6.0, 6.0)
  tab.pointer_up()
  expect yardstick(tab) == [] and places(tab) == across(1, 6)
}
