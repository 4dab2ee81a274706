import json
import random
import test_tabs { BrowserTab, css, open_tab, role, wait }
import ./kept { key_of }
import ./playing { exchange, one_of, open_quietly, play_swaps, swap, swap_on_street_14 }
import ./reading { figure, gardens, scene }

with test_tabs

test "on one street, no tab changes another's screen, and a step leaves the other's game kept" {
  (first, second) = (open_quietly("/#street-13"), open_tab("/#street-13"))
  exchange(first, :globe, :duck)
  expect scene(second) == "1 of 1"

  // With nothing to start over, R forgets nothing.
  second.press("r")
  expect scene(open_tab("/#street-13")) == "3 of 3"
  swap(second, 0, 1)
  second.press("u")

  // The first tab's trades run on, but that's no deed.
  wait(10s)
  expect scene(first) == "3 of 3" and open_tab("/#street-13").screen() == second.screen()
  untouched = second.screen()
  key = each("left", "u", "r")
  first.press(key)
  expect second.screen() == untouched
  visitor = open_tab("/#street-13")
  if key == "r" { expect scene(visitor) == "1 of 1" } else { expect visitor.screen() == untouched }
}

test "looking back in an old tab leaves a longer game, but a move there replaces it" {
  first = open_quietly("/#street-14")
  swap_on_street_14(first, to: 1)
  second = open_tab("/#street-14")
  swap_on_street_14(second, from: 1, to: 3)
  second.close()
  first.click("Back")
  expect scene(first) == "1 of 2"
  if each(false, true) {
    play_swaps(first, [(:fountain, :duck)])
    first.reload()
    expect figure(first, "moves") == 1 and first.is_disabled("Redo")
    expect first.has_text(css(".deed p"), "duck")
  } else {
    first.reload()
    expect scene(first) == "5 of 5" and figure(first, "moves") == 3 and figure(first, "green") == 3
  }
}

fn kept_moves(tab: BrowserTab, slug: Str) -> List<Move> {
  json.decode<KeptGame>(tab.stored(:local, key_of(slug)) else return []).moves
}

// Returns false if there was nothing to press.
fn click_if_there(tab: BrowserTab, button: Str) -> Bool {
  if not tab.is_visible(button) or tab.is_disabled(button) { return false }
  tab.click(button)
  true
}

type Deed = step | reload | strike_or_restart | swap

const deeds: List<Deed> = [
  :step, :step, :step, :step, :reload, :strike_or_restart, :strike_or_restart, :swap, :swap, :swap,
]

test "whatever two tabs do on a street, no step changes its kept moves, and any other deed decides" {
  set_time_limit(120s)
  var rng = random.new(each(0..4))
  tabs = [open_quietly("/#street-14"), open_tab("/#street-14")]
  visitor = open_tab("/#street-14")
  for _ in 0..30 {
    tab = tabs[rng.below(2)]
    before = kept_moves(tab, "street-14")
    match one_of(edit rng, deeds) {
      :step => {
        tab.press(rng.sample(["left", "right", "u", "y"], 1)[0])
        expect before.is_empty() or kept_moves(tab, "street-14") == before
        tab.press("escape")
        continue
      }
      :reload => {
        tab.reload()
        continue
      }
      :strike_or_restart => {
        button = rng.sample(["Strike out move 1", "Put it back", "Start over"], 1)[0]
        if not click_if_there(tab, button) { continue }
      }
      :swap => swap(tab, rng.below(4), 4 + rng.below(4))
    }

    tab.press("escape")
    visitor.reload()
    expect scene(visitor) == scene(tab) and gardens(visitor) == gardens(tab)
  }
}

type Meanwhile = stepped | started_over | unreadable | unplayable

test "a step is kept if the street has the same game, or none that can be reopened" {
  tab = open_quietly("/#street-1")
  swap(tab, 1, 3)
  match each(Meanwhile.stepped, :started_over, :unreadable, :unplayable) {
    :stepped => for key in ["u", "y"] { open_tab("/#street-1").press(key) }
    :started_over => open_tab("/#street-1").press("r")
    :unreadable => tab.store(:local, "game/street-1", "?")
    :unplayable =>
      tab.store(:local, "game/street-1", `{"order":1,"moves":[{"swap":[1,9]}],"moves_shown":1}`)
  }

  tab.click("Back")
  tab.reload()
  expect scene(tab) == "1 of 2"
}

test "a step doesn't bring back a move that another tab struck out" {
  tab = open_quietly("/#street-1")
  for _ in 0..2 { swap(tab, 1, 3) }
  open_tab("/#street-1").click("Strike out move 2")
  tab.click("Back")
  tab.reload()
  expect scene(tab) == "2 of 2"
}

test "with storage full, play goes on with no message, and what was kept stays" {
  tab = open_quietly("/#street-1")
  swap(tab, 1, 3)
  tab.set_storage_full(true)
  swap(tab, 1, 3)
  expect scene(tab) == "3 of 3" and tab.count(role(:alert)) == 0
  tab.reload()
  expect scene(tab) == "2 of 2"
}

test "once there's room, a step keeps a move that had none, unless a kept move would be lost" {
  (meanwhile, kept) = each(("nothing", "2 of 4"), ("undo", "2 of 2"), ("other tab", "1 of 2"))
  tab = open_quietly("/#street-14")
  swap_on_street_14(tab, to: 1)
  tab.set_storage_full(true)
  if meanwhile == "undo" { tab.click("Undo") }
  swap_on_street_14(tab, from: 1)
  tab.set_storage_full(false)
  if meanwhile == "other tab" { open_tab("/#street-14").click("Undo") }
  tab.click("Undo")
  tab.reload()
  expect scene(tab) == kept
}
