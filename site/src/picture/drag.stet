// Dragging an ornament or a hedge. A drag picks a piece up and then picks a spot, just as two
// clicks do.
import ../hand { Spot }
import ../session
import ./layout { Layout, Point }

// How many pixels a press can wander and still be a click.
const slack = 8.0

// `origin` is in the window's pixels. A finger that may be scrolling the page drags nothing.
data Press { spot: Spot, pointer: Int, origin: Point, may_scroll: Bool }

var press: Press? = none
var pointer_at: Point? = none

// The browser may follow a drag with a click where it began, even if nothing was carried.
var has_dragged = false

// Where the piece in hand is, while it's being dragged. Escape or Undo can take it away midway.
pub live position = if session.held == @press?.spot { @pointer_at } else { none }

pub fn begin(spot: Spot, event: PointerEvent) {
  if event.button != 0 or @pointer_at is not none { return }
  @has_dragged = false
  @press = Press { spot, pointer: event.id, origin: in_window(event), may_scroll: event.touch }
}

// The finger that has just pressed is on a piece itself, and not merely on its lawn.
pub fn grip() {
  if edit @press is some(current) { current.may_scroll = false }
}

// The event has to be the picture's own, since its position is measured from there.
pub fn follow(layout: Layout, event: PointerEvent) {
  current = @press else return
  if current.pointer != event.id or current.may_scroll { return }
  at = layout.from_pixels(Point { x: event.x, y: event.y }, event.width, event.height)
  if not @has_dragged {
    if in_window(event).distance_to(current.origin) < slack { return }

    // With nothing to carry, a press is a click for as long as it stays by its fence.
    if current.spot is :fence(pressed) and not session.shown.hedges.has(pressed) {
      if layout.fence_near(at) == pressed { return }
    }

    @has_dragged = true
    session.pick_up(current.spot)
  }

  @pointer_at = at
}

// The spot that the dragged piece would be dropped on.
pub fn target(layout: Layout) -> Spot? {
  at = try @position
  match try session.held {
    :garden(_) => :garden(try layout.lot_at(at))
    :fence(_) => :fence(try layout.fence_near(at))
  }
}

pub fn end(layout: Layout, event: PointerEvent) {
  if @press?.pointer != event.id { return }
  if @position is not none { session.drop_on(target(layout)) }
  forget()
}

pub fn cancel() {
  if @position is not none { session.put_down() }
  forget()
}

pub fn click(spot: Spot) {
  if not @has_dragged { session.choose(spot) }
  @has_dragged = false
}

fn forget() {
  @press = none
  @pointer_at = none
}

fn in_window(event: PointerEvent) -> Point { Point { x: event.client_x, y: event.client_y } }
