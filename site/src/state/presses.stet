// Tells a press of a hint's button from the second half of a double press that began elsewhere.
// Stet drops a second half that lands on the same spot, but not one that slips to the next button.
// The page and Modal report the presses elsewhere, and HintButton does the rest.

const double_press_milliseconds = 500.0

// The middles of two buttons are always further apart than this.
const most_slip_pixels = 40.0

data Press { x: F64, y: F64, time_stamp: F64 }

var latest_elsewhere: Press? = none
var has_slipped = false

pub fn begin_elsewhere(event: PointerEvent) {
  @latest_elsewhere = Press { x: event.client_x, y: event.client_y, time_stamp: event.time_stamp }
}

pub fn begin_on_hint(event: PointerEvent) {
  // Otherwise the page would go on to hear of it, as a press elsewhere.
  event.stop_propagation()
  @has_slipped = @latest_elsewhere is some(first)
    and event.time_stamp - first.time_stamp < double_press_milliseconds
    and (event.client_x - first.x).hypot(event.client_y - first.y) < most_slip_pixels
}

// A click that a key made has a count of 0.
pub fn is_meant(click: PointerEvent) -> Bool { click.click_count == 0 or not @has_slipped }
