// Dragging an ornament or a hedge. A drag picks a piece up and then picks a spot, just as two
// clicks do. A press that never leaves its garden or fence is a tap, however far it slides.
import page
import ../hand { Spot }
import ../session
import ./finger
import ./layout { Layout, Point }

// How many pixels a press can wander and still count as not having moved.
const slack = 8.0

// How far a press has got. `at` is where its pointer is, in the picture's units.
type Course =
  // A finger that isn't on a piece may be scrolling the page, so it drags nothing.
  | may_scroll(has_slid: Bool)
  | still
  // It has lifted any piece that's there, but hasn't left its garden or fence.
  | slipping(at: Point)
  // It has left, and stays a drag even if it comes home again.
  | away(at: Point)

// `origin` is in the window's pixels.
data Press {
  spot: Spot,
  pointer: Int,
  origin: Point,
  is_during_trades: Bool,
  course: Course,
  // What was in hand before this press lifted its piece.
  held_before: Spot? = none,
}

// A press is `handled` if it was dealt with as it was let go. The browser may still add a click.
type State = idle | pressing(Press) | handled

var state = State.idle

// Where the piece in hand is, while it's being dragged. Escape or a step can take it away midway.
pub live position = match @state {
  :pressing(press) if session.held == press.spot => press.dragged_to()
  else => none
}

fn Press.dragged_to(self) -> Point? {
  match @course {
    :slipping(at) | :away(at) => at
    else => none
  }
}

fn Press.is_within_slack(self, pointer: Point) -> Bool { pointer.distance_to(@origin) < slack }

fn Press.is_home(self, layout: Layout, at: Point) -> Bool {
  match @spot {
    :garden(house) => layout.garden(house).has(at)
    :fence(fence) => layout.is_by_fence(fence, at)
  }
}

// A press during the trades only skips them, so once they're over it has nothing left to do.
fn Press.is_spent(self) -> Bool { @is_during_trades and not session.is_ring_waiting }

// What it means to let a press go. A `click` is left to the browser, which is about to send one.
type Outcome = click | tap | drop | nothing

fn Press.outcome(self) -> Outcome {
  if @is_spent() { return :nothing }

  // If a piece was lifted and is no longer in hand, a key has called the press off.
  is_in_hand = session.held == @spot
  match @course {
    :still | :may_scroll(false) => :click
    :may_scroll(true) => :tap
    :slipping(_) if is_in_hand or not hand.has_piece(session.shown, @spot) => :tap
    :away(_) if is_in_hand => :drop
    :slipping(_) | :away(_) => :nothing
  }
}

pub fn begin(spot: Spot, event: PointerEvent) {
  is_dragging = @state is :pressing(press) and press.dragged_to() is not none
  if event.button != 0 or is_dragging { return }
  @state = :pressing(Press {
    spot,
    pointer: event.id,
    origin: in_window(event),
    is_during_trades: session.is_ring_waiting,
    course: if event.touch { :may_scroll(has_slid: false) } else { :still },
  })
}

// The finger that has just pressed is on a piece itself, and not merely on its lawn.
pub fn grip() {
  if scrolling_finger() is some(press) { @state = :pressing(Press { ..press, course: :still }) }
}

// A finger that may be scrolling is followed by its touch events.
fn scrolling_finger() -> Press? {
  if @state is :pressing(press) and press.course is :may_scroll(_) { press } else { none }
}

// Any other press is followed by the events of its own pointer.
fn press_of(event: PointerEvent) -> Press? {
  :pressing(press) = @state else return none
  if press.pointer == event.id and press.course is not :may_scroll(_) { press } else { none }
}

// The event has to be the picture's own, since its position is measured from there.
pub fn follow(layout: Layout, event: PointerEvent) {
  var press = press_of(event) else return
  if press.course == :still {
    if press.is_within_slack(in_window(event)) { return }
    lift_piece(edit press)
  }

  at = layout.from_pixels(Point { x: event.x, y: event.y }, event.width, event.height)
  has_left = press.course is :away(_) or not press.is_home(layout, at)
  press.course = if has_left { :away(at) } else { :slipping(at) }
  @state = :pressing(press)
}

fn lift_piece(edit press: Press) {
  if press.is_spent() { return }

  // A key may have stepped to a ring since the press began.
  if session.is_ring_waiting { press.is_during_trades = true }
  press.held_before = session.held
  session.pick_up(press.spot)
}

// A finger that may be scrolling stays a press only for as long as it may turn out to be a tap.
pub fn follow_touch(layout: Layout, event: BasicEvent) {
  press = scrolling_finger() else return
  (some(to), some(board)) = (finger.position(event), page.rect(".board")) else return cancel()
  if press.course == :may_scroll(has_slid: false) and press.is_within_slack(to) { return }
  at = layout.from_pixels(to.plus(-board.x, -board.y), board.width, board.height)
  if not press.is_home(layout, at) or finger.will_scroll(press.origin, to) { return cancel() }
  @state = :pressing(Press { ..press, course: :may_scroll(has_slid: true) })
}

task give_way_to_scrolling {
  run while scrolling_finger() is not none

  await Window.wait_for(["scroll"])
  cancel()
}

// The spot that the dragged piece would be dropped on.
pub fn target(layout: Layout) -> Spot? {
  at = try @position
  if @state is :pressing(press) and press.course is :slipping(_) { return press.spot }
  match try session.held {
    :garden(_) => :garden(try layout.lot_at(at))
    :fence(_) => :fence(try layout.fence_near(at))
  }
}

pub fn end(layout: Layout, event: PointerEvent) {
  if press_of(event) is some(press) { let_go(press, layout) }
}

pub fn end_touch(layout: Layout, event: BasicEvent) {
  follow_touch(layout, event)
  if scrolling_finger() is some(press) { let_go(press, layout) }

  // There's no telling whether a finger that has slid would get a click, so see that it doesn't.
  if @state == :handled {
    finger.stop_click(event)
    @state = :idle
  }
}

fn let_go(press: Press, layout: Layout) {
  outcome = press.outcome()
  match outcome {
    :click | :nothing => {}
    :tap => {
      return_piece(press)
      session.choose(press.spot)
    }
    :drop => session.drop_on(target(layout))
  }

  @state = if outcome == :click { :idle } else { :handled }
}

// A click with no press, as an assistive tool sends, may say so by a count of 0.
pub fn click(spot: Spot, event: PointerEvent) {
  if @state != :handled or event.click_count == 0 { session.choose(spot) }
  if @state == :handled { @state = :idle }
}

// The browser also cancels a pointer when it takes a finger over, and that touch goes on.
pub fn cancel_pointer() {
  if scrolling_finger() is none { cancel() }
}

pub fn cancel() {
  :pressing(press) = @state else return
  return_piece(press)
  @state = :idle
}

// Sets any dragged piece down where it was. If it never left, the hand is again as it was before.
fn return_piece(press: Press) {
  if @position is none { return }
  session.drop_on(none)
  if press.course is :slipping(_) and press.held_before is some(spot) { session.pick_up(spot) }
}

pub fn in_window(event: PointerEvent) -> Point { Point { x: event.client_x, y: event.client_y } }
