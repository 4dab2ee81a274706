// Dragging an ornament or a hedge. A drag picks a piece up and then picks a spot, just as two
// clicks do. A press that never leaves its garden or fence is a tap, however far it slides.
import page
import ../hand { Spot }
import ../session
import ./finger
import ./layout { Layout, Point }

// How many pixels a press can wander before its piece follows it.
const slack = 8.0

// A press that has left its garden or fence is `away`, even if it comes home again.
type Course = still | slipping | away

// `origin` is in the window's pixels. A finger that may be scrolling the page drags nothing.
data Press {
  spot: Spot,
  pointer: Int,
  origin: Point,
  may_scroll: Bool,
  is_during_trades: Bool,
  course: Course = :still,
  // What was in hand before this press lifted its piece.
  held_before: Spot? = none,
}

// `at` is the same point as `in_window`, in the picture's units.
fn Press.move_to(edit self, layout: Layout, at: Point, in_window: Point) {
  if @course == :still and in_window.distance_to(@origin) < slack { return }
  is_home = match @spot {
    :garden(house) => layout.garden(house).has(at)
    :fence(fence) => layout.is_by_fence(fence, at)
  }

  @course = if is_home and @course != :away { :slipping } else { :away }
}

var press: Press? = none
var pointer_at: Point? = none

// A press has been dealt with as it was let go, and the browser may add a click to it.
var is_click_due = false

// Where the piece in hand is, while it's being dragged. Escape or a step can take it away midway.
pub live position = if session.held == @press?.spot { @pointer_at } else { none }

// A press during the trades only skips them, so once they're over it has nothing left to do.
live is_spent = @press?.is_during_trades == true and not session.is_ring_waiting
live may_scroll = @press?.may_scroll == true

pub fn begin(spot: Spot, event: PointerEvent) {
  if event.button != 0 or @pointer_at is not none { return }
  @is_click_due = false
  @press = Press {
    spot,
    pointer: event.id,
    origin: in_window(event),
    may_scroll: event.touch,
    is_during_trades: session.is_ring_waiting,
  }
}

// The finger that has just pressed is on a piece itself, and not merely on its lawn.
pub fn grip() {
  if edit @press is some(current) { current.may_scroll = false }
}

// The event has to be the picture's own, since its position is measured from there.
pub fn follow(layout: Layout, event: PointerEvent) {
  var current = @press else return
  if current.pointer != event.id or current.may_scroll { return }
  at = layout.from_pixels(Point { x: event.x, y: event.y }, event.width, event.height)
  current.move_to(layout, at, in_window(event))
  if current.course == :still { return }
  if @pointer_at is none and not @is_spent {
    // A key may have stepped to a ring since the press began.
    if session.is_ring_waiting { current.is_during_trades = true }
    current.held_before = session.held
    session.pick_up(current.spot)
  }

  @press = current
  @pointer_at = at
}

// A finger that may be scrolling stays a press only for as long as it may turn out to be a tap.
pub fn follow_touch(layout: Layout, event: BasicEvent) {
  var current = @press else return
  if not current.may_scroll { return }
  (some(to), some(board)) = (finger.position(event), page.rect(".board")) else return forget()
  at = layout.from_pixels(to.plus(-board.x, -board.y), board.width, board.height)
  current.move_to(layout, at, to)
  if current.course == :still { return }
  if current.course == :away or finger.will_scroll(current.origin, to) { return forget() }
  @press = current
}

task give_way_to_scrolling {
  run while @may_scroll

  await Window.wait_for(["scroll"])
  forget()
}

// The spot that the dragged piece would be dropped on.
pub fn target(layout: Layout) -> Spot? {
  at = try @position
  if @press?.course == :slipping { return session.held }
  match try session.held {
    :garden(_) => :garden(try layout.lot_at(at))
    :fence(_) => :fence(try layout.fence_near(at))
  }
}

pub fn end(layout: Layout, event: PointerEvent) {
  if @press?.pointer == event.id and not @may_scroll { let_go(layout) }
}

pub fn end_touch(layout: Layout, event: BasicEvent) {
  follow_touch(layout, event)
  if @may_scroll { let_go(layout) }

  // There's no telling whether a finger that has slid would get a click, so see that it doesn't.
  if @is_click_due { finger.stop_click(event) }
  @is_click_due = false
}

fn let_go(layout: Layout) {
  current = @press else return
  @is_click_due = current.course != :still or @is_spent
  was_called_off =
    @pointer_at is not none and @position is none and hand.has_piece(session.shown, current.spot)
  match current.course {
    _ if @is_spent or was_called_off => {}
    // The browser's click makes this pick.
    :still => {}
    :slipping => {
      put_back()
      session.choose(current.spot)
    }
    :away => if @position is not none { session.drop_on(target(layout)) }
  }

  forget()
}

// The browser also cancels a pointer when it takes a finger over, and that touch goes on.
pub fn cancel_pointer() {
  if not @may_scroll { cancel() }
}

pub fn cancel() {
  put_back()
  forget()
}

// A click with no press, as an assistive tool sends, may say so by a count of 0.
pub fn click(spot: Spot, event: PointerEvent) {
  if not @is_click_due or event.click_count == 0 { session.choose(spot) }
  @is_click_due = false
}

// Puts a carried piece back. If it never left its place, the hand is again as it was before.
fn put_back() {
  if @position is none { return }
  session.drop_on(none)
  if @press is some(current) and current.course == :slipping and current.held_before is some(spot) {
    session.pick_up(spot)
  }
}

fn forget() {
  @press = none
  @pointer_at = none
}

pub fn in_window(event: PointerEvent) -> Point { Point { x: event.client_x, y: event.client_y } }
