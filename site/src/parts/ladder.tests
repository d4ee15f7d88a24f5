import random
import test_tabs { BrowserTab, css }
import ../helpers {
  across, ask_for_hint, at_the_corner, carry_beach_upstairs, open, open_sized, places, press_all,
  remark, saved_game, saved_logbook, settle, sleep_through, spelling, stars, way,
}

with test_tabs

fn in_way(word: Str) -> Text { css(".way button", text: word) }

// A word can be in Your ladder twice, so this goes by its place, counting from 1.
fn in_ladder(number: Int) -> Text { css(".so-far li:nth-child({number}) button") }

fn your_ladder(tab: BrowserTab) -> Text { tab.texts(css(".so-far li")).join(" ") }

fn totals(tab: BrowserTab) -> Text { tab.texts(css(".totals")).join("") }

fn shown_way_to_dames() -> BrowserTab {
  tab = open("/?floor=4")
  press_all(tab, "= 4 / escape")
  tab.click("Show the way")
  expect way(tab) == "LAMPS DAMPS DAMES"
  tab
}

test "pressing each word of the shown way follows it, where the word lies" {
  tab = shown_way_to_dames()
  squares = places(tab)
  tab.click(in_way("DAMPS"))
  expect spelling(tab) == "DAMPS" and places(tab) == squares
  expect totals(tab) == "1 change · par 2" and way(tab) == "LAMPS DAMPS DAMES"
  tab.click(in_way("DAMES"))
  expect your_ladder(tab) == "LAMPS DAMPS DAMES" and totals(tab) == "2 changes · par 2"
  press_all(tab, "2 [ left 4 , down down [ 2 , right right right right")
  settle()
  expect stars(tab) == ["Delivered", "At par"]
}

test "going back, in either ladder, is another change, and takes the way down" {
  tab = shown_way_to_dames()
  tab.click(in_way("DAMPS"))
  tab.click(each(in_way("LAMPS"), in_ladder(1)))
  expect spelling(tab) == "LAMPS" and totals(tab) == "2 changes · par 2" and way(tab) == ""
}

test "a ladder's words are off while the yardstick is out, and afterward keys can press them" {
  tab = open("/?floor=4")
  press_all(tab, "= 4 /")
  tab.click("Show the way")
  expect tab.is_disabled(in_way("DAMPS")) and tab.is_disabled(in_ladder(1))
  expect spelling(tab) == "LAMPS"
  tab.click("Put it away")

  // Tab passes Clear marks, Show the way and LAMPS. The nearest words are plain text.
  press_all(tab, "tab tab tab tab")
  expect tab.is_focused(in_way("DAMPS"))
  tab.press("enter")
  expect spelling(tab) == "DAMPS" and tab.is_focused(in_way("DAMPS"))
  press_all(tab, "tab space")
  expect spelling(tab) == "DAMES"
}

test "pressing an earlier word keeps the slides since, and one Undo takes it back" {
  tab = open("/")
  press_all(tab, "3 a right right")
  tab.click(in_ladder(1))
  expect spelling(tab) == "BENCH" and places(tab) == across(3, 6)
  expect your_ladder(tab) == "BENCH BEACH BENCH" and totals(tab) == "2 changes · par 1"

  before = tab.screen()
  tab.click(in_ladder(each(1, 3)))
  expect tab.screen() == before
  tab.click("Undo")
  expect spelling(tab) == "BEACH" and places(tab) == across(3, 6)
  expect totals(tab) == "1 change · par 1"
}

test "pressing the carried word leaves the way, a hint and the saved game as they are" {
  tab = shown_way_to_dames()
  ask_for_hint(tab)
  before = (tab.screen(), saved_game(tab))
  tab.click(each(in_way("LAMPS"), in_ladder(1)))
  expect (tab.screen(), saved_game(tab)) == before and tab.is_visible("Do it")
}

test "a bent word stays bent when a ladder's word is pressed" {
  tab = open("/?floor=8")
  tab.click("PLANES")
  settle()
  tab.click("Swing Zoe clockwise around letter 5, E")
  bent = places(tab)
  tab.click(in_ladder(1))
  expect spelling(tab) == "PLATES" and places(tab) == bent and bent[5] == (7, 2)
  expect totals(tab).starts_with("2 changes")
}

test "a word that differs in two letters is refused, further up the way or back down Your ladder" {
  tab = shown_way_to_dames()
  (keys, far_off) = each(("", in_way("DAMES")), ("1 d 4 e", in_ladder(1)))
  press_all(tab, keys)
  before = (spelling(tab), places(tab), your_ladder(tab), saved_game(tab))
  tab.click(far_off)
  expect remark(tab) == "Zoe: It has to change by exactly one letter."
  expect (spelling(tab), places(tab), your_ladder(tab), saved_game(tab)) == before
  expect way(tab) == "LAMPS DAMPS DAMES"
}

test "a ladder's word that would put a consonant in a bend is refused" {
  tab = at_the_corner("3 a ,")
  before = (places(tab), saved_game(tab))
  tab.click(in_ladder(1))
  expect remark(tab) == "Zoe: It's bent at that A. Straighten it before you put in a consonant."
  expect spelling(tab) == "BEACH" and (places(tab), saved_game(tab)) == before
}

test "a pressed word reaches other tabs, the saved game and the replay, and isn't a hint" {
  (first, second) = (open("/"), open("/"))
  press_all(first, "3 a e")
  first.click(in_ladder(2))
  first.reload()
  for tab in [first, second] {
    expect spelling(tab) == "BEACH" and totals(tab) == "3 changes · par 1"
  }

  carry_beach_upstairs(first)
  expect stars(first) == ["Delivered", "No hints"]
  expect first.texts(css(".ladder li")) == ["BENCH", "BEACH", "BEECH", "BEACH"]
  first.click("Go to word 3, BEECH")
  expect spelling(first) == "BEECH" and first.is_visible("Move 2 of 14")
  expect totals(first) == "3 changes · par 1 · 14 moves"
}

test "a tab that slept through another's moves catches up, in place of changing to the word" {
  tab = open("/")
  press_all(tab, "3 a")
  sleep_through(tab, :respell("BUNCH"))
  tab.click(in_ladder(1))
  expect your_ladder(tab) == "BENCH BUNCH"
}

test "pressing a ladder's word does nothing while the delivery's last move is being drawn" {
  tab = at_the_corner("3 a , [ up up up up")
  tab.click(in_ladder(1))
  settle()
  expect totals(tab) == "1 change · par 1 · 12 moves"
}

// The word that a press should leave, worked out from the brief and the drawn squares.
fn model_press(word: Str, squares: [(Int, Int)], pressed: Str) -> Text {
  [at] = List.filled_by(word.size, i => i).filter(i => word[i] != pressed[i]) else return word
  is_bent = 0 < at < word.size - 1
    and squares[at - 1].0 != squares[at + 1].0
    and squares[at - 1].1 != squares[at + 1].1
  if is_bent and not "AEIOU".bytes.has(pressed[at]) { word } else { pressed }
}

test "whichever word is pressed, it's one change at most, moves no letter and is no hint" {
  set_time_limit(120s)
  var rng = random.new(each(1..=4))
  tab = at_the_corner("3 l e a 1 p r b 3")
  keys = "left right , , . [ ] a e".words().list()
  for _ in 0..20 {
    tab.press(keys[rng.below(keys.size)])
    (word, squares, rungs) = (spelling(tab), places(tab), your_ladder(tab))
    listed = rungs.words().list()
    chosen = rng.below(listed.size)
    tab.click(in_ladder(chosen + 1))

    expected = model_press(word, squares, listed[chosen])
    expect spelling(tab) == expected and places(tab) == squares
    expect your_ladder(tab) == if expected == word { rungs } else { "{rungs} {expected}" }
    book = saved_logbook(tab)
    expect book.has(:floor(1)) and not book.attempt_at(:floor(1)).had_hint
  }
}

fn long_way_on_a_phone(width: Int, height: Int) -> BrowserTab {
  tab = open_sized("/?floor=6", width, height, true)
  press_all(tab, "= 3 / 5 / escape")
  tab.tap("Show the way")
  settle()
  tab
}

test "a thumb can follow a way of 19 changes on a phone, without pausing" {
  set_time_limit(120s)
  (width, height) = each((340, 700), (667, 330))
  tab = long_way_on_a_phone(width, height)
  for number in 2..=20 { tab.tap(css(".way li:nth-child({number}) button")) }
  expect spelling(tab) == "SLIMIER" and totals(tab) == "19 changes · par 2"
  expect your_ladder(tab) == way(tab)
  expect tab.bounding_boxes(css(".ladder button")).all(box => min(box.width, box.height) >= 44.0)
  expect not tab.overflows_horizontally(css("html, .clipboard"))
}

test "a ladder's word that's refused brings the mover into sight, and no other does" {
  set_time_limit(120s)
  (width, height) = each((340, 520), (667, 330))
  tab = long_way_on_a_phone(width, height)
  press_all(tab, "4 t 3 o")
  speech = css(".speech p")

  // That's back to PLATTER, and on to PLOTTER again.
  for number in [2, 3] {
    tab.tap(in_ladder(number))
    settle()
    expect tab.bounding_box(speech).y < 0.0
  }

  tab.tap(in_ladder(1))
  expect spelling(tab) == "PLOTTER" and remark(tab).contains("exactly one letter")
  box = tab.bounding_box(speech)
  expect box.y >= max(0.0, tab.bounding_box(css(".clipboard")).y)
  expect box.y + box.height <= F64(height)

  // The refusal is still showing, but it isn't about the carried word.
  tab.tap(in_ladder(5))
  settle()
  expect tab.bounding_box(speech).y < 0.0
}

test "a double press on a ladder's word makes one change at most, whatever moves under it" {
  set_time_limit(120s)
  (width, height) = each((1280, 800), (390, 750), (667, 330))
  (number, expected) = each((1, "BENCH BEACH PEACH"), (2, "BENCH BEACH PEACH BEACH"))
  tab = open("/")
  tab.resize(width, height)
  press_all(tab, "3 a 1 p = 4 / escape")
  tab.double_click(in_ladder(number))
  expect your_ladder(tab) == expected and places(tab) == across(1, 6)
  expect tab.is_visible("Measure up") and tab.is_visible("Show the way") and way(tab) == ""
}
