// Presses, slides and lets go with a mouse or a finger, for page tests.
import test_tabs { BrowserTab, css, wait }
import ./fence { Fence }
import ./picture/layout { Layout, Line, Point, Shape }
import ./playing { quiet_tab }

pub type Pointer = mouse | finger

// A mouse has a wide window, and a finger has an upright phone.
pub data Player { tab: BrowserTab, pointer: Pointer }

pub fn Player.new(pointer: Pointer, address: Str, phone_height: Int = 664) -> Player {
  tab = quiet_tab()
  if pointer == :finger {
    tab.add_touch_screen()
    tab.resize(390, phone_height)
  } else {
    tab.resize(1280, 800)
  }

  tab.visit(address)
  Player { tab, pointer }
}

pub fn Player.tap(self, target: Str) {
  if @pointer == :finger { @tab.tap(target) } else { @tab.click(target) }
}

// A point is measured from the target's corner. On the picture, it's in the picture's own units.
pub fn Player.press(self, at: Point, on: Str = css(".board")) {
  if @pointer == :finger { return @tab.finger_down(on, at.x, at.y) }
  @tab.point_at(on, at.x, at.y)
  @tab.pointer_down()
}

pub fn Player.slide(self, to: Point, on: Str = css(".board")) {
  if @pointer == :finger { @tab.finger_move(on, to.x, to.y) } else { @tab.point_at(on, to.x, to.y) }
}

pub fn Player.let_go(self) {
  if @pointer == :finger { @tab.finger_up() } else { @tab.pointer_up() }
}

// Presses the middle of a target, and lets go this many pixels to the right and down.
pub fn Player.slip_on(self, target: Str, x: F64, y: F64) {
  box = @tab.bounding_box(target)
  middle = Point { x: box.width / 2.0, y: box.height / 2.0 }
  @press(middle, on: target)
  @slide(middle.plus(x, y), on: target)
  @let_go()
}

// Presses whatever is at this point in the window, slides to the right, and lets go.
pub fn Player.click_at(self, at: Point, slide: F64 = 0.0, held_for: Duration = 0s) {
  top = css(if @tab.count(css("dialog")) > 0 { "dialog" } else { "html" })
  box = @tab.bounding_box(top)
  from = at.plus(-box.x, -box.y)
  @press(from, on: top)
  if slide != 0.0 { @slide(from.plus(slide, 0.0), on: top) }
  wait(held_for)
  @let_go()
}

// Where a target is in the window, for `click_at`.
pub fn Player.middle(self, target: Str) -> Point {
  box = @tab.bounding_box(target)
  Point { x: box.x + box.width / 2.0, y: box.y + box.height / 2.0 }
}

// Where things are in the picture, for `press` and `slide`.
pub fn Player.layout(self) -> Layout {
  shape: Shape = if @pointer == :finger { :tall } else { :wide }
  Layout { shape, houses: @tab.count(css(".lawn")) }
}

pub fn Player.fence(self, low: Size, high: Size) -> Line { @layout().fence(Fence { low, high }) }
