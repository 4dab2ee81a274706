import test_tabs { open_tab, role }
import ./playing { swap }
import ./reading { figure, gardens, prompt }

with test_tabs

test "U undoes, R starts over and H gives a hint" {
  tab = open_tab("/")
  for _ in 0..3 { swap(tab, 1, 3) }
  tab.press("u")
  expect figure(tab, "moves") == 2
  tab.press("r")
  tab.press("u")
  expect figure(tab, "moves") == 0
  tab.press("h")
  expect prompt(tab).starts_with("Peace is 1 move away.")
}

test "Escape skips the trades" {
  tab = open_tab("/#street-2")
  swap(tab, 0, 1)
  tab.press("escape")
  expect gardens(tab) == [:fountain, :gnome, :duck, :flamingo]
}

test "the keys leave the game alone while the help is open" {
  tab = open_tab("/")
  swap(tab, 1, 3)
  tab.click("How to play")
  expect tab.is_visible(role(:dialog))
  tab.press("r")
  tab.press("escape")
  expect not tab.is_visible(role(:dialog)) and figure(tab, "moves") == 1
}
