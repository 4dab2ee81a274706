// Striking a move out of the gossip, and putting it or a whole game back.
import random
import test_tabs { BrowserTab, css, open_tab, wait }
import ./ornament { Ornament }
import ./playing { exchange, one_of, open_quietly, play, play_swaps, sign, swap, swap_on_street_14 }
import ./reading { fence, figure, garden, gardens, scene, tally, verdict }

with test_tabs

fn win_avalanche_in_three() -> BrowserTab {
  tab = open_quietly("/#street-13")
  play_swaps(tab, [(:globe, :gnome), (:gnome, :duck), (:globe, :toadstool)])
  tab
}

fn deeds(tab: BrowserTab) -> List<Text> { tab.texts(css(".deed p")) }

test "striking out a wasted move turns silver to gold at once, and that's saved and kept" {
  tab = win_avalanche_in_three()
  expect scene(tab) == "7 of 7" and verdict(tab).contains("Silver.")
  tab.click("Strike out move 1")
  for is_reloaded in [false, true] {
    expect tally(tab) == ("6 of 6", 2, 0) and verdict(tab).contains("Gold.")
    expect deeds(tab).size == 2 and tab.is_visible("Put it back") == not is_reloaded
    expect tab.texts(css("li[value='1'] .deed p"))
      == ["You swapped Dr. Rao's gazing ball and Mr. Jones's duck."]
    tab.reload()
  }

  expect sign(tab, "street-13") == "par 2 · best 2"
}

test "a strike that spoils a win leaves the best result alone, and can be put back after a step" {
  tab = win_avalanche_in_three()
  tab.click("Strike out move 2")
  expect tally(tab) == ("4 of 4", 2, 3) and verdict(tab) == ""
  expect sign(tab, "street-13") == "par 2 · best 3 · in progress"
  tab.click("Back")
  tab.click("Put it back")
  for _ in 0..2 {
    expect scene(tab) == "7 of 7" and verdict(tab).contains("Silver.")
    expect not tab.is_visible("Put it back") and sign(tab, "street-13") == "par 2 · best 3"
    tab.reload()
  }
}

test "the moves beyond the scene that's shown are made again too, and put back too" {
  tab = open_quietly("/#street-8")
  play_swaps(tab, [(:globe, :fountain), (:fountain, :duck)])
  expect verdict(tab).contains("Silver.")
  tab.click("Undo")
  expect scene(tab) == "2 of 5" and deeds(tab).size == 1
  tab.click("Strike out move 1")
  expect tally(tab) == ("5 of 5", 1, 0) and verdict(tab).contains("Gold.")
  tab.click("Put it back")
  expect tally(tab) == ("2 of 5", 1, 4)
  tab.click("Redo")
  expect verdict(tab).contains("Silver.") and sign(tab, "street-8") == "par 1 · best 1"
}

test "striking out a hedge makes it spare again, and striking out a swap leaves the hedge" {
  tab = open_quietly("/#street-5")
  play_swaps(tab, [(:flamingo, :gnome)])
  tab.click("Fence between Ms. Abara and Mr. Obi")
  tab.click("Strike out move 2")
  expect tally(tab) == ("3 of 3", 1, 1)
  expect tab.count(css(".hedge")) == 0 and figure(tab, "spare") == 1
  tab.click("Put it back")
  tab.click("Strike out move 1")
  expect tally(tab) == ("2 of 2", 1, 2) and tab.count(css(".hedge[data-fence='1 3']")) == 1
  expect (tab.attribute("Rev. Quill's garden", "aria-description") else "").starts_with(
    "Has the flamingo."
  )
  expect tab.is_visible("Put it back") and tab.count(css("#left-out")) == 0
  exchange(tab, :gnome, :duck)
  expect not tab.is_visible("Put it back")
}

test "striking out the only move stops its trades, and forgets the game" {
  tab = open_quietly("/#street-8")
  exchange(tab, :globe, :duck)
  tab.click("Strike out move 1")
  expect tally(tab) == ("1 of 1", 0, 5)
  screen = tab.screen()
  wait(10s)
  expect tab.screen() == screen and sign(tab, "street-8") == "par 1 · best 1"
  expect tab.stored(:local, "game/street-8") is none
  tab.click("Put it back")
  expect scene(tab) == "2 of 5"
  wait(10s)
  expect scene(tab) == "2 of 5" and scene(open_tab("/#street-8")) == "5 of 5"
}

test "both buttons clear the hand and the hint" {
  tab = open_quietly("/#street-1")
  play_swaps(tab, [(:gnome, :fountain), (:gnome, :fountain)])
  for button in ["Strike out move 2", "Put it back"] {
    tab.click("Hint")
    tab.click(garden(2))
    expect tab.count(css(".held")) == 1 and tab.count(css(".hinted")) == 2
    tab.click(button)
    expect tab.count(css(".held, .hinted")) == 0
  }
}

test "a strike that wins in more moves than the best result leaves that result" {
  tab = open_quietly("/#street-1")
  play_swaps(tab, [(:flamingo, :fountain)])
  tab.click("Start over")
  for _ in 0..2 { swap(tab, 1, 3) }
  swap(tab, 0, 3)
  tab.click("Strike out move 1")
  expect verdict(tab).starts_with("Peace in 2 moves!") and sign(tab, "street-1") == "par 1 · best 1"
}

test "Put it back saves no result" {
  tab = open_quietly("/#street-1")
  play_swaps(tab, [(:flamingo, :fountain)])
  tab.click(each("Strike out move 1", "Start over"))
  tab.store(:local, "results", none)
  tab.click("Put it back")
  expect verdict(tab).contains("Gold.") and tab.stored(:local, "results") is none
}

test "Put it back takes back only the last strike" {
  tab = win_avalanche_in_three()
  tab.click("Strike out move 2")
  tab.click("Back")
  before = (scene(tab), deeds(tab), gardens(tab))
  tab.click("Strike out move 1")
  tab.click("Put it back")
  expect (scene(tab), deeds(tab), gardens(tab)) == before and not tab.is_visible("Put it back")
}

test "Put it back outlasts steps, hints and picks, but not a move or another street" {
  tab = win_avalanche_in_three()
  tab.click(each("Strike out move 2", "Start over"))
  for key in ["left", "right", "u", "y", "h", "escape"] { tab.press(key) }
  swap(tab, 0, 0)
  tab.visit("/#nowhere")
  expect tab.is_visible("Put it back")
  if each(true, false) {
    swap(tab, 0, 1)
  } else {
    for slug in ["street-1", "street-13"] { tab.visit("/#{slug}") }
  }

  expect not tab.is_visible("Put it back")
}

test "Start over forgets the kept game, but Put it back restores it until a reload" {
  tab = open_quietly("/#street-14")
  swap_on_street_14(tab, to: 3)
  tab.click("Strike out move 3")
  for _ in 0..2 { tab.press("r") }
  expect scene(tab) == "1 of 1" and sign(tab, "street-14") == "par 3"
  expect tab.is_visible("Put it back") and tab.count(css("#left-out")) == 0
  tab.click("Put it back")
  for _ in 0..2 {
    expect tally(tab) == ("4 of 4", 2, 4) and not tab.is_visible("Put it back")
    tab.reload()
  }

  tab.click("Start over")
  tab.reload()
  expect scene(tab) == "1 of 1" and not tab.is_visible("Put it back")
}

// What the page shows of the game and the scene.
fn view_of(tab: BrowserTab) -> (Text, List<Ornament>, List<Text>) {
  (scene(tab), gardens(tab), tab.texts(css(".gossip li p")))
}

type Deed = step_or_skip | start_over | strike | put_back | swap

const mix: List<Deed> = [
  :step_or_skip, :start_over, :start_over, :strike, :put_back, :put_back, :swap, :swap,
]

test "after any play, Put it back restores what was there before the last strike or Start over" {
  set_time_limit(120s)
  var rng = random.new(each(0..4))
  tab = open_quietly("/#street-14")
  var remembered: (Text, List<Ornament>, List<Text>)? = none
  for _ in 0..40 {
    before = view_of(tab)
    match one_of(edit rng, mix) {
      :step_or_skip => tab.press(rng.sample(["left", "right", "u", "y", "escape"], 1)[0])
      :start_over => {
        if not tab.is_disabled("Start over") { remembered = before }
        tab.press("r")
        expect scene(tab) == "1 of 1" and tab.stored(:local, "game/street-14") is none
      }
      :strike => if tab.is_visible("Strike out move 1") {
        tab.click("Strike out move 1")
        remembered = before
      }
      :put_back => if remembered.take() is some(expected) {
        tab.click("Put it back")
        wait(10s)
        expect view_of(tab) == expected and tab.stored(:local, "game/street-14") is not none
      }
      :swap => {
        tab.press("escape")
        swap(tab, rng.below(4), 4 + rng.below(4))
        remembered = none
      }
    }

    expect tab.is_visible("Put it back") == (remembered is not none)
  }
}

test "moves that can't be made again are counted, and come back with the one that was struck out" {
  tab = open_quietly("/#street-3")
  for (low, high) in [(0, 1), (0, 1), (0, 2), (0, 2), (0, 1)] { tab.click(fence(low, high)) }
  before = tab.screen()
  tab.click("Strike out move 2")
  expect figure(tab, "moves") == 1
  expect tab.texts(css("#left-out")) == ["1 later move could no longer be made, and went too."]
  tab.click("Put it back")
  tab.click("Strike out move 1")
  expect scene(tab) == "1 of 1" and tab.stored(:local, "game/street-3") is none
  expect tab.texts(css("#left-out")) == ["2 later moves could no longer be made, and went too."]

  // There's nothing to start over.
  tab.press("r")
  expect tab.count(css("#left-out")) == 1
  tab.click("Put it back")
  expect tab.screen() == before
}

test "Start over takes the place of a strike, and of its line about later moves" {
  tab = open_quietly("/#street-3")
  for (low, high) in [(0, 1), (0, 1), (0, 2), (0, 2), (0, 1)] { tab.click(fence(low, high)) }
  tab.click("Strike out move 2")
  expect tab.count(css("#left-out")) == 1
  tab.click("Start over")
  expect tab.count(css("#left-out")) == 0
  tab.click("Put it back")
  expect figure(tab, "moves") == 1 and not tab.is_visible("Put it back")
}

test "a strike that wins early is saved in the moves that it took" {
  tab = open_quietly("/#street-8")
  play(tab, [:swap(0, 1), :swap(3, 4), :swap(1, 2)])
  tab.click("Strike out move 1")
  expect tally(tab) == ("5 of 5", 1, 0) and sign(tab, "street-8") == "par 1 · best 1"
  expect tab.is_visible("1 later move could no longer be made, and went too.")
}

fn tab_to(tab: BrowserTab, target: Str) {
  for _ in 0..50 {
    if tab.is_focused(target) { return }
    tab.press("tab")
  }

  panic("Tab never gets there")
}

// After an Undo, striking out move 1 brings on a verdict, and Next street with it.
test "both buttons work by Tab and Enter, and a held key presses only one" {
  (number, is_undone) = each((1, false), (1, true), (2, false), (3, false))
  key = each("enter", "space")
  tab = win_avalanche_in_three()
  if is_undone { tab.press("u") }
  before = tab.screen()
  tab_to(tab, "Strike out move {number}")
  hold(tab, key)
  expect figure(tab, "moves") == 2 and tab.is_focused("Put it back")
  hold(tab, key)
  expect tab.screen() == before
}

fn hold(tab: BrowserTab, key: Str) {
  tab.key_down(key)
  for _ in 0..3 { tab.key_repeat(key) }
  tab.key_up(key)
}

test "a double click strikes out one move" {
  tab = win_avalanche_in_three()
  tab.double_click("Strike out move 1")
  expect figure(tab, "moves") == 2 and tab.is_visible("Put it back")
}

test "Start over in the middle of the trades is put back at that scene, and the trades stay stopped" {
  tab = open_quietly("/#street-8")
  exchange(tab, :globe, :duck)
  wait(1800ms)
  expect scene(tab) == "3 of 5"
  tab.press("r")
  expect tab.is_visible("Nothing yet, but the curtains are twitching.")
  tab.click("Put it back")
  expect scene(tab) == "3 of 5"
  wait(10s)
  expect scene(tab) == "3 of 5"
  tab.reload()
  expect scene(tab) == "5 of 5" and verdict(tab).contains("Gold.")
}
