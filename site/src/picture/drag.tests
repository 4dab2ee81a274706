import test_tabs { BrowserTab, css, open_blank_tab, open_tab, wait }
import ../playing { exchange, open_quietly, swap }
import ../pointing { Player, Pointer }
import ../reading { fence, figure, garden, gardens, scene }

with test_tabs

fn carry_gnome_to(tab: BrowserTab, target: Str) {
  tab.hover(garden(1))
  tab.pointer_down()
  tab.point_at(garden(1), 30.0, 30.0)
  tab.hover(target)
}

fn expect_nothing_happened(tab: BrowserTab) {
  expect gardens(tab) == [:flamingo, :gnome, :duck, :fountain]
  expect figure(tab, "moves") == 0 and tab.count(css(".held")) == 0
}

test "dragging an ornament to another garden swaps them, whatever the window's shape" {
  tab = open_tab("/")
  tab.resize(each(1000, 2000), 800)
  carry_gnome_to(tab, garden(3))
  expect tab.count(css(".piece.dragged")) == 1 and tab.count(css("#garden-3.under-drag")) == 1
  expect tab.attribute(css(".carried use"), "href") == "#art-gnome"
  tab.pointer_up()
  expect gardens(tab) == [:flamingo, :fountain, :duck, :gnome]
  expect figure(tab, "moves") == 1 and tab.count(css(".held")) == 0

  tab.click(garden(0))
  expect tab.count(css(".held")) == 1
}

test "an ornament that's dropped off the street, or back home, costs nothing" {
  tab = open_tab("/")
  carry_gnome_to(tab, garden(3))
  tab.hover(each(css("h1"), garden(1)))
  tab.pointer_up()
  expect_nothing_happened(tab)
}

test "Escape calls off a drag" {
  tab = open_tab("/")
  carry_gnome_to(tab, garden(3))
  tab.press("escape")
  tab.pointer_up()
  expect_nothing_happened(tab)
}

test "a right click picks nothing, and R calls off a drag as it starts over" {
  tab = open_quietly("/#street-1")
  tab.right_click(garden(0))
  expect_nothing_happened(tab)
  exchange(tab, :gnome, :fountain)
  tab.hover(garden(0))
  tab.pointer_down()
  tab.hover(garden(2))
  expect tab.attribute(css(".carried use"), "href") == "#art-flamingo"
  tab.press("r")
  tab.pointer_up()
  expect_nothing_happened(tab)
  expect scene(tab) == "1 of 1" and tab.is_visible("Put it back")
}

test "a drag replaces whatever a click had picked up" {
  tab = open_tab("/")
  tab.click(garden(0))
  carry_gnome_to(tab, garden(3))
  tab.pointer_up()
  expect gardens(tab) == [:flamingo, :fountain, :duck, :gnome]
}

test "a press that wobbles is still a click" {
  tab = open_tab("/")
  tab.point_at(garden(1), 30.0, 30.0)
  tab.pointer_down()
  tab.point_at(garden(1), 33.0, 33.0)
  tab.pointer_up()
  expect tab.count(css(".piece.held[data-garden='1']")) == 1
}

test "nothing can be dragged while a ring waits to trade" {
  tab = open_tab("/#street-5")
  swap(tab, 0, 1)
  expect tab.is_visible("Skip")
  carry_gnome_to(tab, garden(3))
  expect tab.count(css(".dragged")) == 0
  tab.pointer_up()
  expect figure(tab, "moves") == 1
}

test "a hedge is dragged to another fence" {
  tab = open_tab("/#street-4")
  tab.hover(fence(0, 2))
  tab.pointer_down()
  tab.hover(fence(1, 3))
  tab.pointer_up()
  expect tab.count(css(".hedge[data-fence='1 3']")) == 1 and figure(tab, "moves") == 1
}

test "a hedge is dragged to a side fence in the top row" {
  tab = open_tab("/#street-7")
  tab.hover(fence(2, 4))
  tab.pointer_down()
  tab.hover(fence(0, 2))
  tab.pointer_up()
  expect tab.attribute(css(".hedge"), "data-fence") == "0 2" and figure(tab, "moves") == 1
}

test "a hedge can be dragged to every fence, whichever way the street runs" {
  set_time_limit(120s)
  tab = open_quietly("/#street-10")
  tab.resize(each(1280, 390), 1400)
  for high in 1..6 {
    for low in max(high - 2, 0)..high {
      if (low, high) == (3, 4) { continue }
      tab.hover(fence(3, 4))
      tab.pointer_down()
      tab.hover(fence(low, high))
      tab.pointer_up()
      expect tab.attribute(css(".hedge"), "data-fence") == "{low} {high}"
      tab.press("r")
    }
  }
}

test "a press on a bare fence that's let go off the street raises no hedge" {
  tab = open_tab("/#street-9")
  tab.hover(fence(2, 3))
  tab.pointer_down()
  tab.hover(css("h1"))
  tab.pointer_up()
  expect tab.count(css(".hedge")) == 0 and figure(tab, "moves") == 0
}

type Place = lawn | hedge | bare_fence | outside

// Street 12 has a hedge between houses 0 and 1, and one to spare.
test "a press that's let go somewhere else moves the piece that was under it, or does nothing" {
  set_time_limit(120s)
  tab = open_quietly("/#street-12")
  in_hand = each(none, some(garden(6)), some(fence(0, 1)))
  for from in [Place.lawn, :hedge, :bare_fence] {
    // Fences take no presses while an ornament is in hand.
    if in_hand == garden(6) and from != :lawn { continue }
    for to in [Place.lawn, :bare_fence, :outside] {
      tab.press("r")
      if in_hand is some(piece) { tab.click(piece) }
      tab.hover(match from {
        :lawn => garden(2)
        :hedge => fence(0, 1)
        else => fence(2, 3)
      })

      tab.pointer_down()
      match to {
        :lawn => tab.hover(garden(5))
        :bare_fence => tab.point_at(fence(3, 5), 20.0, 80.0)
        else => tab.hover(css("h1"))
      }

      is_over_a_garden = tab.count(css("[id^=garden].under-drag")) == 1
      tab.pointer_up()

      deeds = tab.texts(css(".deed p"))
      match (from, to) {
        (:lawn, :lawn | :bare_fence) =>
          expect is_over_a_garden and deeds.size == 1 and deeds[0].starts_with("You swapped")
        (:hedge, :bare_fence) =>
          expect deeds.size == 1 and tab.attribute(css(".hedge"), "data-fence") == "3 5"
        else => expect deeds.is_empty()
      }
    }
  }
}

test "a drag that begins during the trades skips them, and picks up nothing that they bring" {
  tab = open_quietly("/#street-5")
  swap(tab, 0, 1)
  carry_gnome_to(tab, garden(3))
  wait(each(0s, 10s))
  if each(false, true) { tab.hover(garden(2)) }
  tab.pointer_up()
  expect not tab.is_visible("Skip") and tab.count(css(".held")) == 0 and figure(tab, "moves") == 1
}

test "a press that slips along a bare fence still raises a hedge there" {
  tab = open_tab("/#street-9")
  tab.point_at(fence(2, 4), 24.0, 60.0)
  tab.pointer_down()
  tab.point_at(fence(2, 4), 28.0, 90.0)
  tab.pointer_up()
  expect tab.attribute(css(".hedge"), "data-fence") == "2 4" and figure(tab, "moves") == 1
}

test "a finger drags an ornament, and a touch that's interrupted puts it back" {
  tab = open_blank_tab()
  tab.add_touch_screen()
  tab.visit("/")
  for is_interrupted in [true, false] {
    tab.finger_down(css("#garden-1 .handle"), 50.0, 50.0)
    tab.finger_move(garden(3), 100.0, 100.0)
    expect tab.count(css(".piece.dragged")) == 1
    if is_interrupted {
      tab.cancel_touch()
      expect_nothing_happened(tab)
    } else {
      tab.finger_up()
      expect gardens(tab) == [:flamingo, :fountain, :duck, :gnome]
    }
  }
}

test "a press that began on another street drags nothing on this one" {
  tab = open_tab("/#street-1")
  tab.click("Streets")
  tab.click(css("a[href='#street-15']"))
  tab.hover(garden(7))
  tab.pointer_down()
  tab.back()
  tab.hover(garden(1))
  tab.pointer_up()
  expect_nothing_happened(tab)
}

test "scrolling a phone to reach a far garden keeps the ornament in hand" {
  tab = open_blank_tab()
  tab.add_touch_screen()
  tab.resize(360, 640)
  tab.visit("/#street-15")
  tab.tap(garden(0))
  top = tab.bounding_box(garden(0)).y
  tab.finger_down(garden(2), 30.0, 70.0)
  tab.finger_move(garden(2), 30.0, -80.0)
  tab.finger_up()
  expect tab.bounding_box(garden(0)).y < top
  expect tab.count(css(".piece.held[data-garden='0']")) == 1 and figure(tab, "moves") == 0
}

// The distances in these tests are for the picture's size on a phone this tall.
fn player_on(pointer: Pointer, address: Str) -> Player {
  Player(pointer, address, phone_height: 800)
}

test "a click with no press picks its garden, though a finger has just dragged" {
  tab = player_on(:finger, "/").tab
  tab.finger_down(css("#garden-1 .handle"), 35.0, 35.0)
  tab.finger_move(css("h1"), 10.0, 10.0)
  tab.finger_up()
  tab.fire_event(garden(0), "click")
  expect tab.count(css(".piece.held[data-ornament=flamingo]")) == 1 and figure(tab, "moves") == 0
}

// The gardens and fences that are picked.
fn picked(tab: BrowserTab) -> Int { tab.count(css(".spot[aria-pressed=true]")) }

type Ending = let_go | escape | interruption

// Street 12 has a hedge between houses 0 and 1.
test "however a drag ends, it picks nothing, and the next click with no press does" {
  set_time_limit(120s)
  (pointer, ending) = each(
    (Pointer.mouse, Ending.let_go),
    (Pointer.mouse, Ending.escape),
    (Pointer.finger, Ending.let_go),
    (Pointer.finger, Ending.escape),
    (Pointer.finger, Ending.interruption),
  )
  player = player_on(pointer, "/#street-12")
  tab = player.tab
  (ornament, far_ornament) = (player.layout().ornament_spot(0), player.layout().ornament_spot(3))
  hedge = player.fence(0, 1)
  off_the_street = player.layout().empty_corners()[0]

  // The last is so short that the browser takes a finger's for a tap, and adds a click.
  drags: List<(Point, List<Point>)> = [
    (ornament, [far_ornament]),
    (ornament, [off_the_street]),
    (ornament, [far_ornament, ornament]),
    (hedge.middle(), [player.fence(2, 3).middle()]),
    (hedge.at(1.05), [hedge.at(1.28)]),
  ]
  for (from, path) in drags {
    tab.press("r")
    player.press(from)
    for to in path { player.slide(to) }
    expect tab.count(css(".carried")) == 1
    if ending == :escape { tab.press("escape") }
    if ending == :interruption { tab.cancel_touch() } else { player.let_go() }
    expect picked(tab) == 0 and figure(tab, "moves") <= 1

    tab.press("escape")
    tab.fire_event(garden(0), "click")
    expect tab.count(css(".piece.held[data-garden='0']")) == 1
  }
}

test "a second tap that slips still swaps" {
  player = player_on(each(Pointer.mouse, Pointer.finger), "/#street-1")
  player.tap(garden(0))
  player.slip_on(css("#garden-3 .handle"), 12.0, 0.0)
  expect gardens(player.tab) == [:fountain, :gnome, :duck, :flamingo]
  expect figure(player.tab, "moves") == 1 and player.tab.is_visible(css(".verdict .rosette.gold"))
}

test "a tap that slips picks up and puts down, but a drag that comes home is called off" {
  player = player_on(each(Pointer.mouse, Pointer.finger), "/#street-1")
  player.slip_on(css("#garden-3 .handle"), 12.0, 0.0)
  expect player.tab.count(css(".piece.held[data-ornament=fountain]")) == 1
  player.slip_on(css("#garden-3 .handle"), 12.0, 0.0)
  expect_nothing_happened(player.tab)

  player.tap(garden(0))
  player.press(player.layout().ornament_spot(3))
  for house in [2, 3] { player.slide(player.layout().ornament_spot(house)) }
  player.let_go()
  expect_nothing_happened(player.tab)
}

test "a tap that slips along a hedge picks it up" {
  (pointer, x, y) = each((Pointer.mouse, 0.0, 15.0), (Pointer.finger, 15.0, 0.0))
  player = player_on(pointer, "/#street-4")
  player.slip_on(fence(0, 2), x, y)
  expect player.tab.count(css(".hedge.held")) == 1
  player.tap(fence(0, 1))
  wait(5s)
  expect player.tab.has_text(css(".verdict"), "Peace in 1 move!")
}

// Starts over, picks `in_hand`, and presses along this path. Returns all that the page then says.
fn outcome(player: Player, in_hand: Text?, path: [Point]) -> Text {
  player.tab.press("r")
  if in_hand is some(piece) { player.tab.press_in(piece, "enter") }
  player.press(path[0])
  for to in path[1..] { player.slide(to) }
  player.let_go()
  expect player.tab.count(css(".carried")) == 0
  player.tab.screen()
}

// Street 12 has a hedge between houses 0 and 1, and one to spare. No path here scrolls a phone.
test "a press that never leaves its place does what a still tap does, whatever is in hand" {
  set_time_limit(120s)
  player = player_on(each(Pointer.mouse, Pointer.finger), "/#street-12")
  in_hand = each(none, some(garden(2)), some(garden(3)), some(fence(0, 1)))
  (ornament, lawn) = (player.layout().ornament_spot(2), player.layout().resident_spot(2))
  corner = player.layout().garden(2).corner().plus(6.0, 6.0)
  (hedge, bare) = (player.fence(0, 1), player.fence(2, 4))
  var paths: List<List<Point>> = [
    [ornament, ornament.plus(14.0, 0.0)],
    [ornament, corner, ornament],
    [lawn, lawn.plus(14.0, 0.0)],
    [lawn, ornament],
  ]

  // Fences take no presses while an ornament is in hand. At their ends, another fence is nearer.
  if in_hand is none or in_hand == fence(0, 1) {
    paths.push([hedge.middle(), hedge.at(0.63)])
    paths.push([hedge.middle(), hedge.at(1.05)])
    paths.push([bare.middle(), bare.at(0.9).plus(12.0, 12.0)])
  }

  for path in paths {
    expect outcome(player, in_hand, path) == outcome(player, in_hand, path[..1])
  }
}

test "Escape calls off a press that has slipped, and an interruption leaves the hand as it was" {
  (ending, still_held) = each((Ending.escape, 0), (Ending.interruption, 1))
  player = player_on(:finger, "/#street-1")
  player.tap(garden(0))
  ornament = player.layout().ornament_spot(3)
  player.press(ornament)
  player.slide(ornament.plus(each(14.0, -40.0), 0.0))
  expect player.tab.attribute(css(".carried use"), "href") == "#art-fountain"
  if ending == :escape {
    player.tab.press("escape")
    player.let_go()
  } else {
    player.tab.cancel_touch()
  }

  expect figure(player.tab, "moves") == 0 and picked(player.tab) == still_held
  expect player.tab.count(css(".piece.held[data-garden='0']")) == still_held
}

test "a press during the trades only skips them, even if it's held until they're over" {
  set_time_limit(120s)
  player = player_on(each(Pointer.mouse, Pointer.finger), "/#street-5")
  (ornament, lawn) = (player.layout().ornament_spot(2), player.layout().resident_spot(2))
  for at in [ornament, lawn, player.fence(0, 2).middle()] {
    for (slip, held_for) in [(20.0, 0s), (20.0, 10s), (0.0, 10s)] {
      player.tab.press("r")
      swap(player.tab, 0, 1)
      expect player.tab.is_visible("Skip")
      player.press(at)
      wait(held_for)
      player.slide(at.plus(slip, 0.0))
      player.let_go()
      expect not player.tab.is_visible("Skip")
      expect picked(player.tab) == 0 and figure(player.tab, "moves") == 1
    }
  }
}

test "a press that's held through a step back to a ring only skips that ring" {
  player = player_on(:mouse, "/#street-5")
  swap(player.tab, 0, 1)
  player.tab.click("Skip")
  at = player.fence(0, 2).middle()
  player.press(at)
  player.tab.press("left")
  player.slide(at.plus(20.0, 0.0))
  player.let_go()
  expect scene(player.tab) == "3 of 3" and player.tab.count(css(".hedge")) == 0
}

type Gesture = scroll | scroll_and_back | leave_and_return | pinch | interruption

test "a finger on a lawn picks nothing if it scrolls, leaves, pinches or is interrupted" {
  player = player_on(:finger, "/#street-15")
  player.tap(garden(0))
  lawn = player.layout().resident_spot(1)
  player.press(lawn)
  match each(Gesture.scroll, :scroll_and_back, :leave_and_return, :pinch, :interruption) {
    :scroll => player.slide(lawn.plus(0.0, -50.0))
    :scroll_and_back => for y in [-50.0, 20.0] { player.slide(lawn.plus(0.0, y)) }
    :leave_and_return => for x in [-120.0, 0.0] { player.slide(lawn.plus(x, 0.0)) }
    :pinch => {
      player.tab.finger_down(css(".board"), lawn.x, lawn.y + 90.0, finger: 2)
      player.tab.finger_move(css(".board"), lawn.x, lawn.y + 30.0, finger: 2)
      player.tab.finger_up(finger: 2)
    }
    :interruption => {
      player.slide(lawn.plus(50.0, 0.0))
      player.tab.cancel_touch()
      player.press(player.layout().empty_corners()[0])
    }
  }

  player.let_go()
  expect player.tab.count(css(".piece.held[data-garden='0']")) == 1
  expect figure(player.tab, "moves") == 0
}
