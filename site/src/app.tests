import test_tabs { css, open_tab }

with test_tabs

test "each garden is drawn with one ornament" {
  tab = open_tab("/")
  expect tab.count(css(".lawn")) == 8 and tab.count(css(".piece")) == 8
}
