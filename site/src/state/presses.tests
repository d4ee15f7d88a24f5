import test_tabs { BrowserTab, css, wait }
import ../helpers {
  across, marks, middle, open_sized, places, press_all, press_at, remark, saved_game, settle,
  slide_to_corner, spelling, stars,
}

with test_tabs

fn press_twice(tab: BrowserTab, point: (F64, F64), is_touch: Bool) {
  press_at(tab, point, is_touch)
  wait(250ms)
  press_at(tab, point, is_touch)
  settle()
}

fn has_hint_saved(tab: BrowserTab) -> Bool { saved_game(tab)?.contains(`"had_hint":true`) == true }

test "a double tap on a floor's row opens it with no hint" {
  set_time_limit(120s)
  tab = open_sized("/?floor=7", 390, 750, true)
  point = middle(tab.bounding_box("Hint"))
  tab.visit("/?floor=1")
  settle()
  tab.tap("Floor 1. Choose a job")
  settle()
  press_twice(tab, point, true)
  expect spelling(tab) == "BOOKS" and tab.is_visible("Hint") and not has_hint_saved(tab)
  press_at(tab, point, true)
  settle()
  expect tab.is_visible("Do it") and has_hint_saved(tab)
}

test "closing How to play with a double click costs no star" {
  set_time_limit(120s)
  tab = open_sized("/?floor=1", 1280, 800, false)
  press_all(tab, "3 a")
  slide_to_corner(tab)
  press_all(tab, ", [ up up up")
  point = middle(tab.bounding_box("Hint"))
  tab.click("How to play")
  settle()
  press_twice(tab, point, false)
  tab.press("up")
  settle()
  expect stars(tab) == ["Delivered", "At par", "No hints"]
}

test "a double tap on a word in the shown way makes that change, and asks for no hint" {
  set_time_limit(120s)
  tab = open_sized("/?floor=6", 390, 750, true)
  press_all(tab, "= 3 / 5 / escape")
  tab.tap("Show the way")
  for word in ["PLATTER", "PLOTTER", "PLOTTED"] {
    settle()
    tab.tap(css(".way button", text: word))
  }

  tab.scroll_by(css(".way"), 0.0, 600.0 + tab.bounding_box(css(".page")).y)
  settle()
  press_twice(tab, (328.0, 86.0), true)
  expect spelling(tab) == "PLOTTER" and tab.texts(css(".totals")) == ["4 changes · par 2"]
  expect remark(tab).starts_with("Alf: ") and tab.is_visible("Hint")
}

test "a double click that closes a dialog presses no button that was behind it" {
  set_time_limit(4m)
  tab = open_sized("/?floor=1", 1920, 1100, false)
  press_all(tab, "right = 3 / escape")
  tab.click(each("Measure up", "Hint", "Slide right"))
  settle()
  (screen, saved) = (tab.screen(), saved_game(tab))
  for box in tab.bounding_boxes(css("main button:enabled")) {
    tab.click("How to play")
    ((x, y), sheet) = (middle(box), tab.bounding_box(css("dialog")))
    tab.point_at(css("dialog"), x - sheet.x, y - sheet.y)
    tab.double_click(css("dialog"))
    settle()
    expect tab.screen() == screen and saved_game(tab) == saved
  }
}

test "a double press that closes either dialog asks for no hint, even if it slips" {
  set_time_limit(120s)
  (opener, label) = (each("How to play", "Floor 1. Choose a job"), each("Hint", "Show the way"))
  tab = open_sized("/?floor=1", 1920, 1100, false)
  press_all(tab, "= 3 / escape")
  (x, y) = middle(tab.bounding_box(label))
  tab.click(opener)
  press_at(tab, (x + 20.0, y), false)
  wait(250ms)
  press_at(tab, (x, y), false)
  settle()
  expect tab.count(css("dialog")) == 0 and not has_hint_saved(tab)

  // A key is never half of it.
  tab.press_in(label, "enter")
  settle()
  expect has_hint_saved(tab)
}

test "a double press that begins just off a hint's button, on any side, isn't a press of it" {
  set_time_limit(120s)
  (width, height, is_touch) = each((1280, 800, false), (390, 750, true), (667, 330, true))
  label = each("Hint", "Do it", "Show the way")
  tab = open_sized("/?floor=1", width, height, is_touch)
  press_all(tab, "= 3 / escape")
  for (across_by, down_by) in [(-1.0, 0.0), (1.0, 0.0), (0.0, -1.0), (0.0, 1.0)] {
    if not tab.is_visible(label) { tab.click("Hint") }
    settle()
    tab.focus(label)
    box = tab.bounding_box(label)
    (x, y) = middle(box)
    edge = (x + across_by * box.width / 2.0, y + down_by * box.height / 2.0)
    press_at(tab, (edge.0 + across_by * 11.0, edge.1 + down_by * 11.0), is_touch)
    wait(250ms)
    before = (tab.is_visible("Do it"), saved_game(tab))
    press_at(tab, (edge.0 - across_by * 4.0, edge.1 - down_by * 4.0), is_touch)
    settle()
    expect (tab.is_visible("Do it"), saved_game(tab)) == before
  }
}

test "quick presses on one button all count, and so does a quick press of the next one" {
  set_time_limit(120s)
  (width, height, is_touch) = each((1280, 800, false), (320, 568, true))
  tab = open_sized("/?floor=1", width, height, is_touch)
  tab.press("left")
  settle()
  for label in ["Start over", "Hint", "Do it", "Hint", "Do it", "Slide right", "Slide right"] {
    press_at(tab, middle(tab.bounding_box(label)), is_touch)
    wait(150ms)
  }

  expect places(tab) == across(5, 6)
  tab.press("=")
  tab.focus("Hinge at square 3")
  for expected in ["3", "", "3"] {
    press_at(tab, middle(tab.bounding_box("Hinge at square 3")), is_touch)
    wait(150ms)
    expect marks(tab) == expected
  }
}
