// Reads a finger's touch events. Unless it's on a piece, a finger that slides is taken over by the
// browser and gets no more pointer events, even if nothing scrolls.
import browser
import ./layout { Point }

// Where the finger is in the window, unless there's another one down, as in a pinch.
pub fn position(event: BasicEvent) -> Point? {
  touch_event = try browser.event_of(event.handle)?.as<TouchEvent>()
  touch = try touch_event.changed_touches.first()
  if touch_event.touches.any(other => other.identifier != touch.identifier) { return none }
  Point { x: touch.client_x, y: touch.client_y }
}

// Whether this slide is sure to scroll the page. A flick can be over before the page has moved.
pub fn will_scroll(from: Point, to: Point) -> Bool {
  if (window.visual_viewport?.scale else 1.0) > 1.0 { return true }
  if (to.y - from.y).abs() < (to.x - from.x).abs() { return false }
  page = document.scrolling_element else return false
  room_below = F64(page.scroll_height - page.client_height) - page.scroll_top
  (if to.y > from.y { page.scroll_top } else { room_below }) >= 1.0
}

// Stops the click that may follow a touch. One that the browser has taken over gets none anyway.
pub fn stop_click(event: BasicEvent) {
  if browser.event_of(event.handle)?.cancelable == true { event.prevent_default() }
}
