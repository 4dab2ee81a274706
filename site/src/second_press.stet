// A click that chooses a street or closes a dialog brings something new under the pointer. This
// keeps the second press of a double click or a double tap from acting on it. repeats.stet has the
// other guards, and says which covers what.
import browser
import ./picture/drag
import ./picture/layout { Point }

// A second press begins within this many milliseconds and pixels of where the first one ended.
const most_delay = 500.0
const most_distance = 40.0

data Release { at: Point, time: F64 }

// Where and when a pointer was let go most recently. This is none once a key has been pressed.
var latest_release: Release? = none

// The click whose second press is to be ignored, until some other press is made.
var guarded_click: Release? = none

// Whether the latest press is that second one, so that its click has to be stopped too.
var is_second_press = false

// Call this as a street is chosen or a dialog closes. If a key did that, nothing is ignored.
pub fn ignore_after_this_click() { @guarded_click = @latest_release }

// The whole page's handlers run last, so a garden or a fence may have begun a drag by now.
pub fn begin(event: PointerEvent) {
  @is_second_press = @guarded_click is some(first)
    and event.time_stamp - first.time <= most_delay
    and drag.in_window(event).distance_to(first.at) <= most_distance
  if @is_second_press { drag.cancel() } else { @guarded_click = none }
}

pub fn end(event: PointerEvent) {
  @latest_release = Release { at: drag.in_window(event), time: event.time_stamp }
}

// These hear an event before any control does, and hear the keys in a dialog too.
pub fn listen() {
  window.on_keydown(_ => @latest_release = none, capture: true)
  window.on_click(click => stop_second_click(click), capture: true)
}

// A click with no press, as a key sends, has a `detail` of 0.
fn stop_second_click(click: MouseEvent) {
  if @is_second_press and click.detail > 0 {
    click.stop_immediate_propagation()
    click.prevent_default()
  }

  @is_second_press = false
}
