import test_tabs { BrowserTab, css, wait }
import ./picture/layout { Point }
import ./playing { play_and_skip, solution_of, swap_on_street_14 }
import ./pointing { Player, Pointer }
import ./reading { fence, figure, garden, scene }

with test_tabs

// Scrolls the map so that street 14's sign is level with this point.
fn bring_sign_to(player: Player, at: Point) {
  player.tab.scroll_by(css("dialog"), 0.0, player.middle(css("a[href='#street-14']")).y - at.y)
}

fn leave_two_moves_to_redo(tab: BrowserTab) {
  swap_on_street_14(tab)
  for _ in 0..2 { tab.click("Undo") }
  tab.visit("/#street-1")
  tab.click("Streets")
}

fn expect_street_14_as_left(tab: BrowserTab) {
  expect tab.address() == "/#street-14" and scene(tab) == "1 of 4" and figure(tab, "moves") == 0
  expect figure(tab, "spare") == 1 and tab.count(css(".held")) == 0
}

test "a double click on a sign only opens its street, though the second press slides" {
  player = Player(:mouse, "/#street-14")
  leave_two_moves_to_redo(player.tab)
  at = Point { x: 634.0, y: 498.0 }
  player.click_at(at)
  wait(100ms)
  player.click_at(at, slide: 10.0)
  expect_street_14_as_left(player.tab)
  wait(2s)
  player.click_at(at)
  expect player.tab.texts(css(".deed p")) == ["You raised a hedge between Mr. Chen and Mr. Jones."]
}

test "a double tap on a sign only opens its street, though the second touch slides" {
  player = Player(:finger, "/#street-14")
  at = player.middle(fence(5, 6))
  leave_two_moves_to_redo(player.tab)
  bring_sign_to(player, at)
  player.click_at(at)
  wait(100ms)
  player.click_at(at, slide: 12.0)
  expect_street_14_as_left(player.tab)
  for _ in 0..2 { player.tab.click("Redo") }
  expect scene(player.tab) == "4 of 4" and figure(player.tab, "moves") == 2
}

// All that a press could change: what the page says, what's in hand, and what's kept.
fn everything(tab: BrowserTab) -> List<Text> {
  kept = tab.stored_keys(:local).filter_map(key => tab.stored(:local, key))
  [tab.address(), tab.screen(), "{tab.count(css(".held"))} held"] + kept
}

// The ways in which a second press can go: how far it slides, and how long it's held.
const slips: List<(F64, Duration)> = [(0.0, 0s), (12.0, 0s), (-110.0, 0s), (0.0, 1s), (12.0, 1s)]

fn expect_second_press_to_do_nothing(player: Player, at: Point, slip: (F64, Duration)) {
  wait(1s)
  before = everything(player.tab)
  player.click_at(at)
  wait(100ms)
  after_one = everything(player.tab)
  expect after_one != before
  player.click_at(at.plus(3.0, 2.0), slide: slip.0, held_for: slip.1)
  expect everything(player.tab) == after_one
  wait(1s)
}

test "whichever sign is pressed twice, the second press does nothing" {
  set_time_limit(120s)
  (player, slide) = (Player(:mouse, "/#street-14"), each(12.0, -110.0))
  player.tab.click("Streets")
  for box in player.tab.bounding_boxes(css(".sign")) {
    at = Point { x: box.x + box.width / 2.0, y: box.y + box.height / 2.0 }
    expect_second_press_to_do_nothing(player, at, (slide, 0s))
    player.tab.click("Streets")
  }
}

test "wherever a dialog is closed, and whatever is in hand, the second press does nothing" {
  set_time_limit(120s)
  player = Player(each(Pointer.mouse, Pointer.finger), "/#street-14")
  (tab, dialog) = (player.tab, each("Streets", "How to play"))
  swap_on_street_14(tab)
  tab.click(garden(3))

  // With a mouse, these lie outside either dialog, where a click closes it.
  outside = ["Start over", "Hint", "Strike out move 1"].map(it => player.middle(it))
  for slip in slips {
    tab.click(dialog)
    expect_second_press_to_do_nothing(player, player.middle("Close"), slip)
    if player.pointer == :finger { continue }
    for at in outside {
      tab.click(dialog)
      expect_second_press_to_do_nothing(player, at, slip)
    }
  }
}

// The next street begins at the top of the page, which brings its picture under the finger.
test "after Next street or Surprise me, the second press does nothing" {
  set_time_limit(120s)
  (slug, button) = each(("street-13", "Next street"), ("street-15", "Surprise me"))
  player = Player(each(Pointer.mouse, Pointer.finger), "/#{slug}")
  play_and_skip(player.tab, solution_of(slug))
  for slip in slips {
    player.tab.visit("/#{slug}")
    if player.pointer == :finger { player.tab.scroll_by(css("html"), 0.0, 290.0) }
    expect_second_press_to_do_nothing(player, player.middle(button), slip)
  }
}

test "a press counts unless it's within both half a second and 40 pixels of the first" {
  (delay, distance, moves) = each((490ms, 39.0, 0), (510ms, 39.0, 1), (100ms, 41.0, 1))
  player = Player(:mouse, "/#street-14")
  at = Point { x: 634.0, y: 498.0 }
  player.tab.click("Streets")
  player.click_at(at.plus(0.0, distance / 2.0))
  wait(delay)
  player.click_at(at.plus(0.0, -distance / 2.0), slide: 10.0)
  expect figure(player.tab, "moves") == moves
}

test "quick picks on the street all count, even on the spot where it was just chosen" {
  player = Player(each(Pointer.mouse, Pointer.finger), "/#street-14")
  (tab, at) = (player.tab, player.middle(css("#garden-3 .handle")))
  far = player.middle(css("#garden-0 .handle"))
  tab.click("Streets")
  if player.pointer == :finger { bring_sign_to(player, at) }
  player.click_at(at)
  for (place, held) in [(far, 1), (far, 0), (at, 1), (at, 0)] {
    wait(100ms)
    player.click_at(place)
    expect tab.count(css(".piece.held")) == held
  }
}

test "a key is never a first press or a second" {
  player = Player(:mouse, "/#street-14")
  for _ in 0..2 {
    player.tab.click("Streets")
    expect player.tab.count(css("dialog")) == 1
    player.tab.press("escape")
  }

  player.tab.click("Streets")
  at = player.middle("Close")
  player.click_at(at)
  player.click_at(at, slide: -110.0)
  player.tab.press_in("Streets", "enter")
  expect player.tab.count(css("dialog")) == 1
}
