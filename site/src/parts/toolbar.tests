import random
import test_tabs { BrowserTab, css, role }
import ../helpers { across, ask_for_hint, open_sized, places, remark, settle, store_game }

with test_tabs

const thumb = 44.0

// All seven buttons are in the window, big enough for a thumb, and clear of everything else.
fn expect_buttons_in_reach(tab: BrowserTab, width: Int, height: Int) {
  buttons = tab.bounding_boxes(css(".toolbar button"))
  others = tab.bounding_boxes(css(".masthead, .board, .clipboard, [role=alert]"))
  expect buttons.size == 7 and not tab.overflows_horizontally(css("html, .hall, .clipboard"))
  for i, box in buttons {
    expect box.x >= 0.0 and box.x + box.width <= F64(width)
    expect box.y >= 0.0 and box.y + box.height <= F64(height)
    expect box.width >= thumb and box.height >= thumb
    expect not (others + buttons[..i]).any(other => other.overlaps(box))
  }
}

test "the buttons can be pressed in mid-sized windows, on tablets and on phones" {
  set_time_limit(120s)
  (width, height, has_touch) = each(
    (640, 590, false),
    (683, 650, false),
    (800, 600, false),
    (834, 1112, true),
    (320, 568, true),
    (390, 750, true),
    (667, 330, true),
    (1280, 800, false),
  )

  tab = open_sized("/?floor=1", width, height, has_touch)
  expect_buttons_in_reach(tab, width, height)
  for (label, x) in [("Slide right", 2), ("Slide left", 1), ("Hint", 1)] {
    if has_touch { tab.tap(label) } else { tab.click(label) }
    expect places(tab) == across(x, 6)
  }

  expect remark(tab).starts_with("Zoe: Slide it right.") and tab.is_visible("Do it")

  // The look shrinks a button while it's pressed, which lasts until the next tap.
  if has_touch { tab.tap(css("h1")) }
  expect_buttons_in_reach(tab, width, height)
}

// The layout changes at round numbers of pixels, so those are tried with their neighbors.
fn lengths_to_try(least: Int, round: [Int], edit rng: random.Rng) -> List<Int> {
  [least]
    + round.flat_map(length => [length - 1, length, length + 1])
    + List.filled_by(4, _ => least + rng.below(1000))
}

test "the buttons are in reach whatever the window's size, and whatever the hallway's shape" {
  set_time_limit(4m)
  (floor, shows_hint) = each((1, false), (12, true))
  var rng = random.new(floor)
  tab = open_sized("/?floor={floor}", 1280, 800, false)
  if shows_hint { ask_for_hint(tab) }

  expect tab.is_visible("Do it") == shows_hint
  for width in lengths_to_try(320, [352, 544, 640, 768, 832, 928], edit rng) {
    for height in lengths_to_try(260, [480, width], edit rng) {
      tab.resize(width, height)
      expect_buttons_in_reach(tab, width, height)
    }
  }
}

test "the messages about the saved game cover no button" {
  set_time_limit(120s)
  (width, height) = each((1280, 800), (640, 590), (667, 330), (320, 568))
  tab = open_sized("/?floor=1", width, height, false)
  is_full = each(true, false)
  if is_full { tab.set_storage_full(true) } else { store_game(tab, "x") }
  tab.press("right")
  settle()
  expect tab.has_text(role(:alert), if is_full { "couldn't be saved" } else { "couldn't be read" })
  expect_buttons_in_reach(tab, width, height)
  tab.click("Dismiss")
  tab.press("right")
  expect places(tab) == across(3, 6) and tab.count(role(:alert)) == 0
}
