import test_tabs { css, open_tab }
import ./reading { arrows, marked, ranking }

with test_tabs

test "each garden is drawn with one ornament" {
  tab = open_tab("/")
  expect tab.count(css(".lawn")) == 8 and tab.count(css(".piece")) == 8
}

test "the arrows and the rankings show who wants what" {
  tab = open_tab("/")
  expect arrows(tab) == [(0, 2), (1, 0), (3, 2), (4, 6), (5, 4), (7, 6)]
  expect tab.count(css(".neighbor.green")) == 6
  expect ranking(tab, 0)[..3] == ["fountain", "flamingo", "toadstool"]
  expect marked(tab, 0, "envied") == [:globe, :toadstool] and marked(tab, 0, "owned") == [:duck]
}
