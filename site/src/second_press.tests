import test_tabs { BrowserTab, css, open_blank_tab, wait }
import ./picture/layout { Point }
import ./reading { fence, figure, scene, swap_on_street_14 }

with test_tabs

type Pointer = mouse | finger

// A pointer that's given its positions in the window's pixels, and presses whatever is there.
data Player { tab: BrowserTab, pointer: Pointer }

fn Player.new(pointer: Pointer, slug: Str) -> Player {
  tab = open_blank_tab()
  tab.store(:local, "sound", "false")
  if pointer == :finger { tab.add_touch_screen() }
  if pointer == :finger { tab.resize(390, 664) } else { tab.resize(1280, 800) }
  tab.visit("/#{slug}")
  Player { tab, pointer }
}

fn Player.press(self, at: Point, slide: F64 = 0.0) {
  top = css(if @tab.count(css("dialog")) > 0 { "dialog" } else { "html" })
  box = @tab.bounding_box(top)
  (x, y) = (at.x - box.x, at.y - box.y)
  if @pointer == :finger {
    @tab.finger_down(top, x, y)
    if slide != 0.0 { @tab.finger_move(top, x + slide, y) }
    @tab.finger_up()
  } else {
    @tab.point_at(top, x, y)
    @tab.pointer_down()
    if slide != 0.0 { @tab.point_at(top, x + slide, y) }
    @tab.pointer_up()
  }
}

fn Player.middle(self, target: Str) -> Point {
  box = @tab.bounding_box(target)
  Point { x: box.x + box.width / 2.0, y: box.y + box.height / 2.0 }
}

// Scrolls the map so that street 14's sign is level with this point.
fn Player.bring_sign_to(self, at: Point) {
  @tab.scroll_by(css("dialog"), 0.0, @middle(css("a[href='#street-14']")).y - at.y)
}

fn leave_two_moves_to_redo(tab: BrowserTab) {
  swap_on_street_14(tab)
  for _ in 0..2 { tab.click("Undo") }
  tab.visit("/#street-1")
  tab.click("Streets")
}

fn expect_street_14_as_left(tab: BrowserTab) {
  expect tab.address() == "/#street-14" and scene(tab) == "1 of 4" and figure(tab, "moves") == 0
  expect figure(tab, "spare") == 1 and tab.count(css(".held")) == 0
}

test "a double click on a sign only opens its street, though the second press slides" {
  player = Player(:mouse, "street-14")
  leave_two_moves_to_redo(player.tab)
  at = Point { x: 634.0, y: 498.0 }
  player.press(at)
  wait(100ms)
  player.press(at, slide: 10.0)
  expect_street_14_as_left(player.tab)
  wait(2s)
  player.press(at)
  expect player.tab.texts(css(".deed p")) == ["You raised a hedge between Mr. Chen and Mr. Jones."]
}

test "a double tap on a sign only opens its street, though the second touch slides" {
  player = Player(:finger, "street-14")
  at = player.middle(fence(5, 6))
  leave_two_moves_to_redo(player.tab)
  player.bring_sign_to(at)
  player.press(at)
  wait(100ms)
  player.press(at, slide: 12.0)
  expect_street_14_as_left(player.tab)
  for _ in 0..2 { player.tab.click("Redo") }
  expect scene(player.tab) == "4 of 4" and figure(player.tab, "moves") == 2
}
