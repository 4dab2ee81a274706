// Striking a move out of the gossip.
import test_tabs { BrowserTab, css, open_tab, wait }
import ./ornament { Ornament }
import ./reading {
  exchange, fence, figure, garden, gardens, open_quietly, prompt, scene, sign, swap, verdict,
}

with test_tabs

// Makes these swaps, and lets the trades end after each.
fn play(slug: Str, swaps: [(Ornament, Ornament)]) -> BrowserTab {
  tab = open_quietly("/#{slug}")
  for (a, b) in swaps {
    exchange(tab, a, b)
    wait(10s)
  }

  tab
}

fn win_avalanche_in_three() -> BrowserTab {
  play("street-13", [(:globe, :gnome), (:gnome, :duck), (:globe, :toadstool)])
}

fn tally(tab: BrowserTab) -> (Text, Int, Int) {
  (scene(tab), figure(tab, "moves"), figure(tab, "green"))
}

fn deeds(tab: BrowserTab) -> List<Text> { tab.texts(css(".deed p")) }

test "striking out a wasted move turns silver to gold at once, and that's saved and kept" {
  tab = win_avalanche_in_three()
  expect scene(tab) == "7 of 7" and verdict(tab).contains("Silver.")
  tab.click("Strike out move 1")
  for _ in 0..2 {
    expect tally(tab) == ("6 of 6", 2, 0) and verdict(tab).contains("Gold.")
    expect deeds(tab).size == 2
    expect tab.texts(css("li[value='1'] .deed p"))
      == ["You swapped Dr. Rao's gazing ball and Mr. Jones's duck."]
    tab.reload()
  }

  expect sign(tab, "street-13") == "par 2 · best 2"
}

test "a strike that spoils a win leaves the best result alone" {
  tab = win_avalanche_in_three()
  tab.click("Strike out move 2")
  expect tally(tab) == ("4 of 4", 2, 3) and verdict(tab) == ""
  expect sign(tab, "street-13") == "par 2 · best 3 · in progress"
}

test "the moves beyond the scene that's shown are made again too" {
  tab = play("street-8", [(:globe, :fountain), (:fountain, :duck)])
  expect verdict(tab).contains("Silver.")
  tab.click("Undo")
  expect scene(tab) == "2 of 5" and deeds(tab).size == 1
  tab.click("Strike out move 1")
  expect tally(tab) == ("5 of 5", 1, 0) and verdict(tab).contains("Gold.")
  expect sign(tab, "street-8") == "par 1 · best 1"
}

test "striking out a hedge makes it spare again" {
  tab = play("street-5", [(:flamingo, :gnome)])
  tab.click("Fence between Ms. Abara and Mr. Obi")
  tab.click("Strike out move 2")
  expect tally(tab) == ("3 of 3", 1, 1)
  expect tab.count(css(".hedge")) == 0 and figure(tab, "spare") == 1
}

test "striking out the only move stops its trades, and forgets the game" {
  tab = open_quietly("/#street-8")
  exchange(tab, :globe, :duck)
  tab.click("Strike out move 1")
  expect tally(tab) == ("1 of 1", 0, 5)
  screen = tab.screen()
  wait(10s)
  expect tab.screen() == screen and sign(tab, "street-8") == "par 1 · best 1"
  expect tab.stored(:local, "game/street-8") is none
}

test "a strike clears the hand and the hint" {
  tab = play("street-1", [(:gnome, :fountain), (:gnome, :fountain)])
  tab.click("Hint")
  tab.click(garden(2))
  expect tab.count(css(".held")) == 1 and tab.count(css(".hinted")) == 2
  tab.click("Strike out move 2")
  expect tab.count(css(".held, .hinted")) == 0
}

test "a strike that wins in more moves than the best result leaves that result" {
  tab = play("street-1", [(:flamingo, :fountain)])
  tab.click("Start over")
  for _ in 0..2 { swap(tab, 1, 3) }
  swap(tab, 0, 3)
  tab.click("Strike out move 1")
  expect verdict(tab).starts_with("Peace in 2 moves!") and sign(tab, "street-1") == "par 1 · best 1"
}
