import test_tabs { css, open_tab }

with test_tabs

test "the help explains the steps, and lists their keys" {
  tab = open_tab("/")
  tab.click("How to play")
  for step in ["Back", "Forward", "Undo", "Redo"] {
    expect tab.has_text(css(".help ol"), step) and tab.has_text(css(".help dl"), step)
  }
}

test "the help explains Strike out and Put it back" {
  tab = open_tab("/")
  tab.click("How to play")
  for button in ["Strike out", "Put it back"] { expect tab.has_text(css(".help ol"), button) }
  expect tab.has_text(css(".help ol"), "from before your last strike or Start over")
}

test "the help has a legend of the four ways that a ranking marks an ornament" {
  tab = open_tab("/")
  tab.click("How to play")
  expect tab.count(css(".legend .choice")) == 4
}
