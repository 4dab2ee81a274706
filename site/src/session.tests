import test_tabs { BrowserTab, css, open_tab, wait }
import ./reading { arrows, fence, figure, garden, gardens, prompt, swap }

with test_tabs

// Moves the hedge in Peekaboo Lane, which sets off two trades in a row.
fn open_the_view() -> BrowserTab {
  tab = open_tab("/#street-4")
  tab.click(fence(0, 2))
  tab.click(fence(0, 1))
  tab
}

fn remarks(tab: BrowserTab) -> List<Text> { tab.texts(css(".gossip li p")) }

test "each ring is shown before it trades, and one trade leads to the next" {
  tab = open_the_view()
  expect gardens(tab) == [:flamingo, :fountain, :gnome, :duck] and figure(tab, "green") == 4
  expect arrows(tab) == [(0, 2), (1, 3), (2, 0), (3, 2)]
  expect arrows(tab, ".on-ring") == [(0, 2), (2, 0)]
  expect prompt(tab) == "A ring has closed! Rev. Quill and Mrs. Pym trade."
  expect remarks(tab) == ["You moved a hedge to stand between Rev. Quill and Ms. Abara."]

  wait(1800ms)
  expect gardens(tab) == [:gnome, :fountain, :flamingo, :duck] and figure(tab, "green") == 2
  expect arrows(tab, ".on-ring") == [(1, 3), (3, 1)]

  wait(1800ms)
  expect gardens(tab) == [:gnome, :duck, :flamingo, :fountain] and figure(tab, "green") == 0
  expect figure(tab, "moves") == 1
  expect remarks(tab)[1..] == [
    "A ring of 2: Rev. Quill got the gnome and Mrs. Pym got the flamingo.",
    "A ring of 2: Ms. Abara got the duck and Mr. Obi got the fountain.",
  ]
}

test "two rings that close together are both shown, and trade in one round" {
  tab = open_tab("/#street-4")
  tab.click(fence(0, 2))
  tab.click(fence(2, 3))
  expect arrows(tab, ".on-ring") == [(0, 2), (1, 3), (2, 0), (3, 1)]
  expect prompt(tab) == "2 rings have closed, and they all trade at once!"
  expect remarks(tab) == ["You moved a hedge to stand between Mrs. Pym and Mr. Obi."]

  wait(1800ms)
  expect gardens(tab) == [:gnome, :duck, :flamingo, :fountain] and arrows(tab) == [(0, 1)]
  expect prompt(tab) == "Pick an ornament to swap, or a hedge to move."
  expect remarks(tab)[1..] == [
    "A ring of 2: Rev. Quill got the gnome and Mrs. Pym got the flamingo.",
    "A ring of 2: Ms. Abara got the duck and Mr. Obi got the fountain.",
  ]
}

test "a long ring is named in the order that it points" {
  tab = open_tab("/#street-2")
  swap(tab, 0, 1)
  expect arrows(tab, ".on-ring") == [(0, 2), (1, 0), (2, 3), (3, 1)]
  expect prompt(tab) == "A ring has closed! Ms. Abara, Mr. Obi, Dr. Rao and Mrs. Pym trade."
  wait(1800ms)
  expect remarks(tab)[1..] == [
    "A ring of 4: Ms. Abara got the fountain, Mr. Obi got the duck, Dr. Rao got the flamingo and Mrs. Pym got the gnome.",
  ]
}

test "Skip, or a press on the street, jumps to the end of the trades and picks nothing up" {
  tab = open_the_view()
  tab.click(each("Skip", garden(1)))
  expect gardens(tab) == [:gnome, :duck, :flamingo, :fountain] and tab.count(css(".held")) == 0
}

test "going back in the middle of the trades stops them for good" {
  tab = open_the_view()
  wait(1800ms)
  tab.click(each("Undo", "Start over"))
  wait(5s)
  expect gardens(tab) == [:flamingo, :fountain, :gnome, :duck] and figure(tab, "moves") == 0
  expect tab.count(css(".hedge[data-fence='0 2']")) == 1 and remarks(tab).is_empty()
}

test "leaving in the middle of the trades doesn't disturb the next street" {
  tab = open_the_view()
  tab.click("Streets")
  tab.click(css("a[href='#street-3']"))
  wait(5s)
  expect gardens(tab) == [:gnome, :flamingo, :fountain] and figure(tab, "green") == 1
}

test "the gossip names who turned green, with the newest move first" {
  tab = open_tab("/#street-1")
  swap(tab, 1, 3)
  swap(tab, 1, 3)
  expect remarks(tab) == [
    "You swapped Miss Finch's fountain and Aunt Moss's gnome.",
    "Aunt Moss turned green.",
    "You swapped Miss Finch's gnome and Aunt Moss's fountain.",
    "Miss Finch turned green.",
  ]
}

test "trades that were skipped don't play again" {
  tab = open_the_view()
  tab.click("Skip")
  wait(1800ms)
  expect gardens(tab) == [:gnome, :duck, :flamingo, :fountain] and not tab.is_visible("Skip")
}
