import test_tabs { css, wait }
import ./helpers {
  across, at_the_corner, open, place_of, places, press_all, remark, settle, slide_to_corner,
  spelling, stars,
}

with test_tabs

test "the first floor shows its word, its stairs and its furniture" {
  tab = open("/")
  expect spelling(tab) == "BENCH" and places(tab) == across(1, 6)
  expect tab.texts(css(".letter:has(.hinge)")) == ["E"]
  expect tab.count(css(".stair")) == 5 and tab.count(css(".furniture")) == 5
}

test "the example in README.md runs as it's shown" {
  tab = at_the_corner()
  expect spelling(tab) == "BENCH" and places(tab)[2] == (8, 6)
  press_all(tab, "3 a , [ up up up up")
  settle()
  expect tab.is_visible("They ordered BENCH. They signed for BEACH.")
  expect tab.texts(css(".totals")) == ["1 change · par 1 · 12 moves"]
  expect stars(tab) == ["Delivered", "At par", "No hints"]
}

test "the buttons and the arrow keys slide the word" {
  tab = open("/")
  tab.click("Slide left")
  expect places(tab) == across(0, 6)
  slide_to_corner(tab)
  press_all(tab, "right down")
  expect places(tab) == across(6, 7)
  tab.click("Slide up")
  expect places(tab) == across(6, 6)
}

test "a slide into something is refused, and a mover says what it was" {
  tab = open("/")
  press_all(tab, "left left")
  expect places(tab) == across(0, 6)
  expect remark(tab) == "Zoe: Ow. That's a wall." and place_of(tab, css(".bump")) == (-1, 6)
  tab.press("up")
  expect remark(tab) == "Zoe: We can't put it down on the fern."
  tab.press("right")
  expect remark(tab).starts_with("Alf: ") and tab.count(css(".bump")) == 0
}

test "Undo takes back one move, and Start over takes back all of them" {
  tab = open("/")
  expect tab.is_disabled("Undo") and tab.is_disabled("Start over")
  press_all(tab, "right right right right ctrl+z")
  tab.click("Undo")
  expect places(tab) == across(3, 6)

  // This comes while a slide is still being played out.
  tab.press("right")
  wait(50ms)
  tab.click("Start over")
  expect places(tab) == across(1, 6)
}

test "Alf talks a new player through the first floor" {
  tab = open("/")
  expect remark(tab).contains("Drag it along the hall")
  slide_to_corner(tab)
  expect remark(tab).contains("Pick a word that adds a hinge")
  press_all(tab, "3 a")
  expect remark(tab).contains("press a round button")
  tab.press(",")
  expect remark(tab).contains("swing the other in")
  tab.press("[")
  expect remark(tab).contains("all the way up")
}

test "Alf suggests Undo when there's no word that adds a hinge" {
  tab = open("/")
  for word in ["BUNCH", "HUNCH"] {
    tab.click(word)
    expect spelling(tab) == word and tab.texts(css(".adds_hinge .option")) == []
    expect remark(tab).contains("Undo") and not remark(tab).contains("adds a hinge")
  }

  press_all(tab, "ctrl+z ctrl+z")
  tab.click("BELCH")
  expect remark(tab).contains("Pick a word that adds a hinge") and not remark(tab).contains("Undo")
  expect tab.texts(css(".adds_hinge .option")) == ["BEACH", "BEECH"]
}

test "the help opens, lists the keys, and closes" {
  tab = open("/")
  tab.click("How to play")
  tab.click("Keys")
  expect tab.is_visible("Swing Zoe's end clockwise")
  tab.press("escape")
  expect not tab.is_visible("Swing Zoe's end clockwise")
}

test "the help explains measuring up, and Alf suggests it on the third floor" {
  tab = open("/?floor=3")
  expect remark(tab).starts_with("Alf: ") and remark(tab).contains("Measure up")
  tab.click("How to play")
  tab.click("Keys")
  for phrase in ["lays a yardstick on the word", "counts as a hint", "Put the yardstick away"] {
    expect tab.has_text(css("dialog"), phrase)
  }
}

test "the help says that a ladder's words can be pressed" {
  tab = open("/")
  tab.click("How to play")
  expect tab.has_text(css("dialog"), "Press a word in the shown way or in Your ladder")
}

test "Undo also takes back Start over, until another move is made" {
  tab = open("/")
  press_all(tab, "right 3 a")
  tab.click("Start over")
  tab.click("Undo")
  expect spelling(tab) == "BEACH" and places(tab) == across(2, 6)

  tab.click("Start over")
  press_all(tab, "left ctrl+z ctrl+z")
  expect spelling(tab) == "BENCH" and places(tab) == across(1, 6) and tab.is_disabled("Undo")
}

test "nothing spills off the side of a small phone" {
  set_time_limit(120s)
  tab = open("/?floor=12")
  tab.resize(340, 700)
  expect not tab.overflows_horizontally(css("html"))
  tab.click("Floor 12. Choose a job")
  expect not tab.overflows_horizontally(css("dialog"))
}

test "a phone on its side shows the whole hallway and its buttons" {
  set_time_limit(120s)
  tab = open("/?floor=12")
  tab.resize(844, 390)
  for target in [css(".board"), css(".hint")] {
    box = tab.bounding_box(target)
    expect box.y + box.height <= 390.0
  }
}

test "measuring fits a phone either way up, and leaves the hallway clear" {
  set_time_limit(120s)
  (width, height) = each((340, 700), (390, 750), (667, 330), (844, 390))
  tab = open("/?floor=3")
  tab.resize(width, height)
  press_all(tab, "= 2 / 4 /")

  // The marks and the nearest words show with the hallway, before any scrolling.
  for target in [css(".board"), "Put it away", css(".marks"), css(".nearest")] {
    box = tab.bounding_box(target)
    expect box.y >= 0.0 and box.y + box.height <= F64(height)
  }

  tab.click("Show the way")
  expect tab.count(css(".way li")) == 10
  expect not tab.bounding_box(css(".measure")).overlaps(tab.bounding_box(css(".board")))
  expect not tab.overflows_horizontally(css("html, .clipboard"))
}

test "a player who presses things at random can't break the page" {
  set_time_limit(5m)
  open("/?floor=2").run_random_steps(150)
}

test "an undone slide is played backward" {
  tab = open("/")
  tab.press("right")
  expect places(tab) == across(2, 6)
  tab.click("Undo")
  expect place_of(tab, css(".letter:first-of-type")) == (2, 6)
  wait(100ms)
  expect place_of(tab, css(".letter:first-of-type")) == (1, 6)
}

test "for someone who wants less motion, moves are made at once and the replay waits" {
  set_time_limit(120s)
  tab = open("/")
  tab.set_reduced_motion(true)
  tab.press("right")
  expect place_of(tab, css(".letter:first-of-type")) == (2, 6)
  press_all(tab, "right right right right 3 a , [ up up up up")
  wait(2s)
  expect tab.is_visible("Play") and tab.is_visible("Move 0 of 12")
}
