import test_tabs { css, open_tab, role }
import ./playing { swap }
import ./reading { figure, gardens, prompt }

with test_tabs

test "U undoes, R starts over and H gives a hint" {
  tab = open_tab("/")
  for _ in 0..3 { swap(tab, 1, 3) }
  tab.press("u")
  expect figure(tab, "moves") == 2
  tab.press("r")
  tab.press("u")
  expect figure(tab, "moves") == 0
  tab.press("h")
  expect prompt(tab).starts_with("Peace is 1 move away.")
}

test "the help explains the steps, and lists their keys" {
  tab = open_tab("/")
  tab.click("How to play")
  for step in ["Back", "Forward", "Undo", "Redo"] {
    expect tab.has_text(css(".help ol"), step) and tab.has_text(css(".help dl"), step)
  }
}

test "the help explains Strike out and Put it back" {
  tab = open_tab("/")
  tab.click("How to play")
  for button in ["Strike out", "Put it back"] { expect tab.has_text(css(".help ol"), button) }
  expect tab.has_text(css(".help ol"), "from before your last strike or Start over")
}

test "Escape skips the trades" {
  tab = open_tab("/#street-2")
  swap(tab, 0, 1)
  tab.press("escape")
  expect gardens(tab) == [:fountain, :gnome, :duck, :flamingo]
}

test "the keys leave the game alone while the help is open" {
  tab = open_tab("/")
  swap(tab, 1, 3)
  tab.click("How to play")
  expect tab.is_visible(role(:dialog)) and tab.count(css(".legend .choice")) == 4
  tab.press("r")
  tab.press("escape")
  expect not tab.is_visible(role(:dialog)) and figure(tab, "moves") == 1
}
