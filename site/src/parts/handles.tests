import math { tau }
import test_tabs { BoundingBox, BrowserTab, css }
import ../helpers { middle, open_sized, places, press_all, press_at, settle, slide_to_corner }

with test_tabs

test "a press on Alf's button swings Alf, where it shares a square with Zoe's" {
  set_time_limit(120s)
  (width, height, is_touch, point) =
    each((390, 750, true, (286.0, 347.0)), (1280, 800, false, (644.0, 661.0)))

  tab = open_sized("/?floor=1", width, height, is_touch)
  press_all(tab, "3 a")
  slide_to_corner(tab)
  settle()
  press_at(tab, point, is_touch)
  expect places(tab) == [(8, 8), (8, 7), (8, 6), (9, 6), (10, 6)]
}

// Points just inside a round button's rim, all the way round.
fn rim(knob: BoundingBox) -> List<(F64, F64)> {
  ((x, y), radius) = (middle(knob), 0.45 * knob.width)
  List
    .filled_by(8, i => F64(i) * tau / 8.0)
    .map(angle => (x + radius * angle.cos(), y + radius * angle.sin()))
}

// The box leaves out a button's white edge, and a press is rounded to a pixel.
fn covers(knob: BoundingBox, point: (F64, F64)) -> Bool {
  (x, y) = middle(knob)
  (point.0 - x).hypot(point.1 - y) < 0.55 * knob.width + 1.0
}

// Where a swing has left the word or the yardstick, before it's undone.
fn undo_swing(tab: BrowserTab) -> Text? {
  settle()
  outline = tab.attribute(css(".yardstick .face, .word:not(.faint) .beam"), "d")
  tab.press("ctrl+z")
  settle()
  outline
}

test "every part of a round button that shows makes the swing that Enter on it makes" {
  set_time_limit(4m)
  (width, height, is_touch) = each((1280, 800, false), (390, 750, true), (390, 750, false))
  tab = open_sized("/?floor=1", width, height, is_touch)
  tab.set_reduced_motion(true)
  slide_to_corner(tab)
  press_all(tab, each("3 a", "= 3 / 4 /"))
  settle()

  // Each is drawn over those before it.
  knobs = tab.bounding_boxes(css(".knob"))
  expect knobs.any(knob => knobs.count(other => other.overlaps(knob)) > 1)
  for i, knob in knobs {
    tab.press_in(css(".handle:nth-child({i + 1} of .handle)"), "enter")
    expected = undo_swing(tab)
    for point in rim(knob) {
      if knobs[i + 1..].any(other => covers(other, point)) { continue }
      press_at(tab, point, is_touch)
      expect undo_swing(tab) == expected
    }
  }
}

test "a click that just misses a round button still makes its swing" {
  set_time_limit(120s)
  tab = open_sized("/?floor=1", 1280, 800, false)

  // The only button is at (120, 300), and what shows of it reaches 18 from there.
  tab.point_at(css(".board"), 120.0, 278.0)
  tab.pointer_down()
  tab.pointer_up()
  expect places(tab)[0] == (2, 5)
}
