import random
import test_tabs { BrowserTab, css }
import ../helpers {
  across, ask_for_hint, at_the_corner, carry_beach_upstairs, go_to_floor, mark, marks, open,
  place_of, places, press_all, remark, saved_game, settle, slide_to_corner, spelling, yardstick,
}

with test_tabs

fn measure_up(address: Str) -> BrowserTab {
  tab = open(address)
  tab.click("Measure up")
  tab
}

test "the yardstick shows that a hinge would go, and delivers nothing" {
  tab = measure_up("/")
  expect yardstick(tab) == across(1, 6) and marks(tab) == ""
  expect tab.count(css(".word.faint")) == 1 and tab.count(css(".yardstick text")) == 0
  for square in [1, 5] {
    mark(tab, square)
    expect remark(tab) == "Zoe: Square {square} is on the end, so it can't be a hinge."
  }

  mark(tab, 3)
  expect marks(tab) == "3" and tab.count(css(".yard:nth-of-type(3) .pivot")) == 1
  slide_to_corner(tab)
  press_all(tab, "3 , [ up up up")
  expect not remark(tab).contains("would go")
  tab.press("up")
  expect yardstick(tab) == [(8, 4), (8, 3), (8, 2), (8, 1), (8, 0)] and places(tab) == across(1, 6)
  expect remark(tab).starts_with("Zoe: That would go!") and tab.count(css(".receipt")) == 0
  tab.press("down")
  expect yardstick(tab)[0] == (8, 5) and not remark(tab).contains("would go")

  tab.click("Put it away")
  expect yardstick(tab) == [] and places(tab) == across(1, 6) and tab.count(css(".faint")) == 0
  expect tab.texts(css(".totals")) == ["0 changes · par 1"] and tab.is_disabled("Undo")
  tab.click("BEACH")
  carry_beach_upstairs(tab)
  expect tab.count(css(".receipt .earned")) == 3
}

test "Undo takes back the yardstick's moves and markings, and then stops" {
  tab = open("/")
  press_all(tab, "right = 3 / right right right right , /")
  bent: List<(Int, Int)> = [(6, 6), (7, 6), (8, 6), (8, 5), (8, 4)]
  expect marks(tab) == "3" and remark(tab).contains("It's bent at square 3.")
  tab.press("a")
  expect spelling(tab) == "BENCH" and remark(tab).contains("A yardstick has no letters.")
  tab.press("2")
  for key in ["[", "]", ",", "."] {
    tab.press(key)
    expect yardstick(tab) == bent and remark(tab).contains("Square 2 isn't marked.")
  }

  for _ in 0..5 { tab.click("Undo") }
  expect yardstick(tab) == across(2, 6) and marks(tab) == "3"
  tab.click("Undo")
  expect marks(tab) == "" and tab.is_disabled("Undo")
  tab.press("ctrl+z")
  expect yardstick(tab) == across(2, 6) and places(tab) == across(2, 6)

  tab.press("escape")
  tab.click("Undo")
  expect yardstick(tab) == [] and places(tab) == across(1, 6)
}

test "a mover says what's in the yardstick's way" {
  tab = measure_up("/")
  press_all(tab, "left left")
  expect remark(tab) == "Zoe: Ow. That's a wall." and place_of(tab, css(".bump")) == (-1, 6)
  tab.press("up")
  expect remark(tab) == "Zoe: We can't put it down on the fern."
  tab.press("/")
  expect remark(tab) == "Alf: Which square? Press its number key."
  press_all(tab, "3 / [")
  expect remark(tab) == "Alf: No room to swing. I'd go through the wall."
  tab.press("escape")
  expect tab.count(css(".bump")) == 0 and remark(tab).starts_with("Alf: This BENCH")
}

test "the yardstick has handles at its marks, and none at the word's vowels" {
  tab = measure_up("/")
  slide_to_corner(tab)
  settle()
  expect tab.count(css(".handle")) == 0
  mark(tab, 3)
  expect tab.count(css(".handle")) == 3
  tab.hover("Swing Zoe counterclockwise around square 3")
  expect tab.count(css(".ghost-word rect")) == 2 and tab.count(css(".ghost-word text")) == 0
  tab.click("Swing Zoe counterclockwise around square 3")
  expect yardstick(tab)[4] == (8, 4) and places(tab) == across(1, 6)
}

test "spelling changes, Hint and Start over are off while the yardstick is out" {
  tab = open("/")
  tab.press("right")
  ask_for_hint(tab)
  tab.click("Measure up")
  expect ["BEACH", "Hint", "Start over"].all(name => tab.is_disabled(name))
  expect tab.count(css(".hinted")) == 0 and not tab.is_visible("Clear marks")
  tab.click("Put it away")
  expect ["BEACH", "Do it", "Start over"].all(name => tab.is_enabled(name))
}

test "a hint that arrives while the yardstick is out is dropped, and costs no star" {
  tab = open("/")
  tab.click("Hint")
  tab.press("=")
  settle()
  tab.press("escape")
  tab.click("BEACH")
  carry_beach_upstairs(tab)
  expect tab.count(css(".receipt .earned")) == 3
}

test "marks last through moves, Undo and Start over, and a bend adds its own" {
  tab = open("/")
  press_all(tab, "= 4 / escape right ctrl+z right")
  tab.click("Start over")
  expect marks(tab) == "4" and tab.is_disabled("Hinge at square 4")
  press_all(tab, "2 ] =")
  expect marks(tab) == "2 4" and yardstick(tab) == places(tab) and tab.is_disabled("Undo")
  press_all(tab, "escape ctrl+z")
  expect marks(tab) == "2 4"
}

test "Clear marks, a delivery, a change of job and a reload each remove the marks" {
  (tab, other) = (open("/"), open("/"))
  press_all(tab, "= 4 / escape")
  expect marks(tab) == "4"
  match each(0..5) {
    0 => tab.click("Clear marks")
    1 => tab.reload()
    2 => {
      tab.press("=")
      go_to_floor(tab, 2)
      expect yardstick(tab) == [] and marks(tab) == ""
      tab.back()
    }
    way => {
      carrier = if way == 3 { tab } else { other }
      carrier.click("BEACH")
      carry_beach_upstairs(carrier)
      tab.click("Carry it again")
    }
  }

  settle()
  expect yardstick(tab) == [] and not tab.is_visible("Clear marks")
  tab.click("Measure up")
  expect yardstick(tab) == across(1, 6) and marks(tab) == ""
}

test "the yardstick can't come out while the delivery's last move is being drawn" {
  tab = at_the_corner("3 a , [ up up up up =")
  expect tab.is_disabled("Measure up") and tab.count(css(".yardstick")) == 0
}

test "another tab sees no measuring, and its move puts the yardstick away" {
  (first, second) = (measure_up("/"), open("/"))
  untouched = second.screen()
  mark(first, 3)
  press_all(first, "right right")
  expect yardstick(first) == across(3, 6) and second.screen() == untouched
  second.press("right")
  expect yardstick(first) == [] and places(first) == across(2, 6) and marks(first) == "3"
}

test "the yardstick stays out through another tab's hint, or its moves in another job" {
  (first, second) = (measure_up("/"), open("/"))
  first.press("right")
  ask_for_hint(second)
  go_to_floor(second, 2)
  second.click("CLICK")
  expect yardstick(first) == across(2, 6)
}

test "Escape closes a dialog, and leaves the yardstick out" {
  tab = measure_up("/")
  tab.click("How to play")
  tab.press("escape")
  expect tab.count(css("dialog")) == 0 and yardstick(tab) == across(1, 6)
}

test "whatever is done with the yardstick, the journey, its Undo and its stars stay as they were" {
  set_time_limit(120s)
  var rng = random.new(each(1..=6))
  has_started_over = rng.chance(0.5)
  tab = at_the_corner("3 a ,")
  bent = places(tab)
  if has_started_over { tab.click("Start over") }
  (squares, stored) = (places(tab), saved_game(tab))

  keys = "left right right up down [ ] , . / / 1 2 3 4 e n ctrl+z ctrl+z".words().list()
  for _ in 0..3 {
    tab.press("=")
    for _ in 0..25 { tab.press(keys[rng.below(keys.size)]) }
    tab.press("escape")
    expect places(tab) == squares and saved_game(tab) == stored
  }

  if has_started_over { tab.click("Undo") }
  expect spelling(tab) == "BEACH" and places(tab) == bent
  tab.click("Undo")
  expect places(tab) == across(6, 6)
  carry_beach_upstairs(tab)
  expect tab.count(css(".receipt .earned")) == 3
}
