// Dragging an ornament or a hedge. A drag picks a piece up and then picks a spot, just as two
// clicks do.
import ../hand { Spot }
import ../session
import ./layout { Layout, Point }

// How many pixels a press can wander and still be a click.
const slack = 8.0

// `origin` is in the window's pixels. A finger that may be scrolling the page drags nothing.
data Press { spot: Spot, pointer: Int, origin: Point, may_scroll: Bool }

var press: Press? = none
var pointer_at: Point? = none

// A drag has just been let go, and the browser may add a click to it.
var is_click_due = false

// Where the piece in hand is, while it's being dragged. Escape or Undo can take it away midway.
pub live position = if session.held == @press?.spot { @pointer_at } else { none }

pub fn begin(spot: Spot, event: PointerEvent) {
  if event.button != 0 or @pointer_at is not none { return }
  @is_click_due = false
  @press = Press { spot, pointer: event.id, origin: in_window(event), may_scroll: event.touch }
}

// The finger that has just pressed is on a piece itself, and not merely on its lawn.
pub fn grip() {
  if edit @press is some(current) { current.may_scroll = false }
}

// The event has to be the picture's own, since its position is measured from there.
pub fn follow(layout: Layout, event: PointerEvent) {
  current = @press else return
  if current.pointer != event.id or current.may_scroll { return }
  at = layout.from_pixels(Point { x: event.x, y: event.y }, event.width, event.height)
  if @pointer_at is none {
    if in_window(event).distance_to(current.origin) < slack { return }

    // With nothing to carry, a press is a click for as long as it stays by its fence.
    if current.spot is :fence(pressed) and not session.shown.hedges.has(pressed) {
      if layout.fence_near(at) == pressed { return }
    }

    session.pick_up(current.spot)
  }

  @pointer_at = at
}

// The spot that the dragged piece would be dropped on.
pub fn target(layout: Layout) -> Spot? {
  at = try @position
  match try session.held {
    :garden(_) => :garden(try layout.lot_at(at))
    :fence(_) => :fence(try layout.fence_near(at))
  }
}

pub fn end(layout: Layout, event: PointerEvent) {
  if @press?.pointer != event.id { return }
  @is_click_due = @pointer_at is not none
  if @position is not none { session.drop_on(target(layout)) }
  forget()
}

// There's no telling whether a finger's drag would get a click, so this sees that it doesn't.
pub fn end_touch(event: BasicEvent) {
  if @is_click_due { event.prevent_default() }
  @is_click_due = false
}

pub fn cancel() {
  if @position is not none { session.put_down() }
  forget()
}

// A click with no press, as an assistive tool sends, may say so by a count of 0.
pub fn click(spot: Spot, event: PointerEvent) {
  if not @is_click_due or event.click_count == 0 { session.choose(spot) }
  @is_click_due = false
}

fn forget() {
  @press = none
  @pointer_at = none
}

fn in_window(event: PointerEvent) -> Point { Point { x: event.client_x, y: event.client_y } }
