import test_tabs { BrowserTab, css, wait }
import ../helpers { open_sized, press_all, remark, settle, spelling, stars }

with test_tabs

fn middle(tab: BrowserTab, target: Str) -> (F64, F64) {
  box = tab.bounding_box(target)
  (box.x + box.width / 2.0, box.y + box.height / 2.0)
}

// Presses whatever is at a point of the window.
fn press_at(tab: BrowserTab, point: (F64, F64), is_touch: Bool) {
  front = css(if tab.count(css("dialog")) > 0 { "dialog" } else { ".page" })
  box = tab.bounding_box(front)
  (x, y) = (point.0 - box.x, point.1 - box.y)
  if is_touch {
    tab.finger_down(front, x, y)
    tab.finger_up()
  } else {
    tab.point_at(front, x, y)
    tab.pointer_down()
    tab.pointer_up()
  }
}

fn press_twice(tab: BrowserTab, first: (F64, F64), second: (F64, F64), is_touch: Bool) {
  press_at(tab, first, is_touch)
  wait(250ms)
  press_at(tab, second, is_touch)
  settle()
}

fn has_hint_saved(tab: BrowserTab) -> Bool {
  tab.stored(:local, "carry-the-word-ladder")?.contains(`"had_hint":true`) == true
}

test "a double tap on a floor's row opens it with no hint" {
  set_time_limit(120s)
  tab = open_sized("/?floor=7", 390, 750, true)
  point = middle(tab, "Hint")
  tab.visit("/?floor=1")
  settle()
  tab.tap("Floor 1. Choose a job")
  settle()
  press_twice(tab, point, point, true)
  expect spelling(tab) == "BOOKS" and tab.is_visible("Hint") and not has_hint_saved(tab)
  press_at(tab, point, true)
  settle()
  expect tab.is_visible("Do it") and has_hint_saved(tab)
}

test "closing How to play with a double click costs no star" {
  set_time_limit(120s)
  tab = open_sized("/?floor=1", 1280, 800, false)
  press_all(tab, "3 a right right right right right , [ up up up")
  point = middle(tab, "Hint")
  tab.click("How to play")
  settle()
  press_twice(tab, point, point, false)
  tab.press("up")
  settle()
  expect stars(tab) == ["Delivered", "At par", "No hints"]
}

test "a double tap on a word in the shown way makes that change, and asks for no hint" {
  set_time_limit(120s)
  tab = open_sized("/?floor=6", 390, 750, true)
  press_all(tab, "= 3 / 5 / escape")
  tab.tap("Show the way")
  for word in ["PLATTER", "PLOTTER", "PLOTTED"] {
    settle()
    tab.tap(css(".way button", text: word))
  }

  tab.scroll_by(css(".way"), 0.0, 600.0 + tab.bounding_box(css(".page")).y)
  settle()
  press_twice(tab, (328.0, 86.0), (328.0, 86.0), true)
  expect spelling(tab) == "PLOTTER" and tab.texts(css(".totals")) == ["4 changes · par 2"]
  expect remark(tab).starts_with("Alf: ") and tab.is_visible("Hint")
}
