import test_tabs { BrowserTab, css, open_tab, wait }
import ./playing { exchange, open_quietly, play_swaps, sign, swap }
import ./reading { arrows, fence, figure, garden, gardens, prompt, scene, tally, verdict }

with test_tabs

// Moves the hedge in Peekaboo Lane, which sets off two trades in a row.
fn open_the_view() -> BrowserTab {
  tab = open_tab("/#street-4")
  tab.click(fence(0, 2))
  tab.click(fence(0, 1))
  tab
}

fn remarks(tab: BrowserTab) -> List<Text> { tab.texts(css(".gossip li p")) }

test "each ring is shown before it trades, and one trade leads to the next" {
  tab = open_the_view()
  expect gardens(tab) == [:flamingo, :fountain, :gnome, :duck] and figure(tab, "green") == 4
  expect arrows(tab) == [(0, 2), (1, 3), (2, 0), (3, 2)]
  expect arrows(tab, ".on-ring") == [(0, 2), (2, 0)]
  expect prompt(tab) == "A ring has closed! Rev. Quill and Mrs. Pym trade."
  expect remarks(tab) == ["You moved a hedge to stand between Rev. Quill and Ms. Abara."]

  wait(1800ms)
  expect gardens(tab) == [:gnome, :fountain, :flamingo, :duck] and figure(tab, "green") == 2
  expect arrows(tab, ".on-ring") == [(1, 3), (3, 1)]

  wait(1800ms)
  expect gardens(tab) == [:gnome, :duck, :flamingo, :fountain] and figure(tab, "green") == 0
  expect figure(tab, "moves") == 1
  expect remarks(tab)[1..] == [
    "A ring of 2: Rev. Quill got the gnome and Mrs. Pym got the flamingo.",
    "A ring of 2: Ms. Abara got the duck and Mr. Obi got the fountain.",
  ]
}

test "two rings that close together are both shown, and trade in one round" {
  tab = open_tab("/#street-4")
  tab.click(fence(0, 2))
  tab.click(fence(2, 3))
  expect arrows(tab, ".on-ring") == [(0, 2), (1, 3), (2, 0), (3, 1)]
  expect prompt(tab) == "2 rings have closed, and they all trade at once!"
  expect remarks(tab) == ["You moved a hedge to stand between Mrs. Pym and Mr. Obi."]

  wait(1800ms)
  expect gardens(tab) == [:gnome, :duck, :flamingo, :fountain] and arrows(tab) == [(0, 1)]
  expect prompt(tab) == "Pick an ornament to swap, or a hedge to move."
  expect remarks(tab)[1..] == [
    "A ring of 2: Rev. Quill got the gnome and Mrs. Pym got the flamingo.",
    "A ring of 2: Ms. Abara got the duck and Mr. Obi got the fountain.",
  ]
}

test "a long ring is named in the order that it points" {
  tab = open_tab("/#street-2")
  swap(tab, 0, 1)
  expect arrows(tab, ".on-ring") == [(0, 2), (1, 0), (2, 3), (3, 1)]
  expect prompt(tab) == "A ring has closed! Ms. Abara, Mr. Obi, Dr. Rao and Mrs. Pym trade."
  wait(1800ms)
  expect remarks(tab)[1..] == [
    "A ring of 4: Ms. Abara got the fountain, Mr. Obi got the duck, Dr. Rao got the flamingo and Mrs. Pym got the gnome.",
  ]
}

test "Skip, or a press on the street, jumps to the end of the trades and picks nothing up" {
  tab = open_the_view()
  tab.click(each("Skip", garden(1)))
  expect gardens(tab) == [:gnome, :duck, :flamingo, :fountain] and tab.count(css(".held")) == 0
}

test "going back in the middle of the trades stops them for good" {
  tab = open_the_view()
  wait(1800ms)
  tab.click(each("Undo", "Start over"))
  wait(5s)
  expect gardens(tab) == [:flamingo, :fountain, :gnome, :duck] and figure(tab, "moves") == 0
  expect tab.count(css(".hedge[data-fence='0 2']")) == 1 and remarks(tab).is_empty()
}

test "leaving in the middle of the trades doesn't disturb the next street" {
  tab = open_the_view()
  tab.click("Streets")
  tab.click(css("a[href='#street-3']"))
  wait(5s)
  expect gardens(tab) == [:gnome, :flamingo, :fountain] and figure(tab, "green") == 1
}

test "the gossip names who turned green, with the newest move first" {
  tab = open_tab("/#street-1")
  swap(tab, 1, 3)
  swap(tab, 1, 3)
  expect remarks(tab) == [
    "You swapped Miss Finch's fountain and Aunt Moss's gnome.",
    "Aunt Moss turned green.",
    "You swapped Miss Finch's gnome and Aunt Moss's fountain.",
    "Miss Finch turned green.",
  ]
}

test "trades that were skipped don't play again" {
  tab = open_the_view()
  tab.click("Skip")
  wait(1800ms)
  expect gardens(tab) == [:gnome, :duck, :flamingo, :fountain] and not tab.is_visible("Skip")
}

test "Back and Forward go through a win's trades a scene at a time" {
  tab = open_tab("/#street-8")
  play_swaps(tab, [(:globe, :duck)])
  expect scene(tab) == "5 of 5" and verdict(tab).contains("Gold.")
  tab.click("Back")
  for _ in 0..2 {
    expect tally(tab) == ("4 of 5", 1, 2) and verdict(tab) == ""
    [(a, b), back] = arrows(tab, ".on-ring") else panic("there isn't one ring of two")
    expect back == (b, a) and (gardens(tab)[a], gardens(tab)[b]) == (:globe, :fountain)
    expect prompt(tab) == "A ring has closed! Dr. Rao and Major Tubb trade."
    wait(10s)
  }

  for expected in [("3 of 5", 1, 6), ("2 of 5", 1, 6), ("1 of 5", 0, 5)] {
    tab.click("Back")
    expect tally(tab) == expected
  }

  expect tab.is_disabled("Back") and tab.is_disabled("Undo")
  for _ in 0..4 { tab.press("right") }
  expect verdict(tab).contains("Gold.") and tab.is_disabled("Forward") and tab.is_disabled("Redo")
}

test "Back stops a winning move's trades, though its result is saved" {
  tab = open_quietly("/#street-13")
  play_swaps(tab, [(:globe, :duck)])
  first_story = remarks(tab)
  exchange(tab, :gnome, :toadstool)
  tab.click("Back")
  wait(10s)
  expect tally(tab) == ("3 of 6", 1, 5) and remarks(tab) == first_story
  expect sign(tab, "street-13") == "par 2 · best 2"
  tab.click("Forward")
  wait(10s)
  expect tally(tab) == ("4 of 6", 2, 8)
  expect prompt(tab) == "2 rings have closed, and they all trade at once!"
  tab.click(garden(0))
  expect scene(tab) == "6 of 6" and verdict(tab) != "" and tab.count(css(".held")) == 0
}

test "a hint or a pick drops no scene, and a move drops all the later ones" {
  tab = open_quietly("/#street-5")
  play_swaps(tab, [(:flamingo, :gnome)])
  tab.click("Fence between Ms. Abara and Mr. Obi")
  expect scene(tab) == "4 of 4" and verdict(tab).contains("Gold.")
  for (button, expected) in [("Undo", "3 of 4"), ("Undo", "1 of 4"), ("Redo", "3 of 4")] {
    tab.click(button)
    expect scene(tab) == expected
  }

  tab.click("Hint")
  expect prompt(tab).starts_with("Peace is 1 move away.")
  exchange(tab, :duck, :duck)
  expect scene(tab) == "3 of 4"
  exchange(tab, :duck, :flamingo)
  expect tally(tab) == ("4 of 4", 2, 2) and tab.count(css(".hedge")) == 0
  expect tab.is_disabled("Forward") and tab.is_disabled("Redo")
  expect sign(tab, "street-5") == "par 2 · best 2 · in progress"
}

// Two moves on street 13, with one round of trades and then two.
fn win_avalanche() -> BrowserTab {
  tab = open_quietly("/#street-13")
  play_swaps(tab, [(:globe, :duck)])
  exchange(tab, :gnome, :toadstool)
  tab
}

test "each step counts from the scene that the trades have reached, and stays where it lands" {
  (key, expected) = each(("left", "4 of 6"), ("right", "6 of 6"), ("u", "3 of 6"), ("y", "6 of 6"))
  tab = win_avalanche()
  wait(1800ms)
  expect scene(tab) == "5 of 6"
  tab.press(key)
  wait(10s)
  expect scene(tab) == expected
}

test "a scene that's stepped to shows all that it did as it was played" {
  tab = open_quietly("/#street-8")
  exchange(tab, :globe, :duck)
  var played = List<Text>()
  for _ in 0..4 {
    played.push(tab.screen())
    wait(1710ms)
  }

  for screen in played.reversed() {
    expect tab.screen() == screen
    tab.press("left")
  }
}

test "at a ring that's stepped to, a press, Skip, Escape or Hint goes to the end of its own trades" {
  tab = win_avalanche()
  for _ in 0..2 { tab.press("left") }
  expect scene(tab) == "2 of 6"
  control = each(garden(1), "Skip", "escape", "Hint")
  if control == "escape" { tab.press(control) } else { tab.click(control) }
  wait(10s)
  expect scene(tab) == "3 of 6" and tab.count(css(".held")) == 0
  expect prompt(tab).starts_with("Peace is 1 move away.") == (control == "Hint")
}

test "a step clears the hand and the hint, unless it has nowhere to go" {
  (key, is_at_opening) = (each("left", "right", "u", "y"), each(true, false))
  tab = open_quietly("/#street-1")
  swap(tab, 1, 3)
  if is_at_opening { tab.press("u") }
  tab.click("Hint")
  tab.click(garden(2))
  tab.press(key)
  is_stuck = is_at_opening == (key == "left" or key == "u")
  expect (tab.count(css(".held")) > 0) == is_stuck and (tab.count(css(".hinted")) > 0) == is_stuck
}

test "Start over forgets the later scenes, even from the opening" {
  tab = win_avalanche()
  for _ in 0..2 { tab.click("Undo") }
  expect scene(tab) == "1 of 6"
  tab.click("Start over")
  expect scene(tab) == "1 of 1"
  for button in ["Back", "Forward", "Undo", "Redo", "Start over"] { expect tab.is_disabled(button) }
}

test "the steps' buttons stay put from scene to scene" {
  tab = win_avalanche()
  tab.resize(each(1280, 1000, 700, 390), 800)
  place = tab.bounding_box("Forward")
  for _ in 0..2 {
    tab.click("Forward")
    expect tab.bounding_box("Forward") == place
  }
}
