import test_tabs { BrowserTab, css, open_tab }
import ../reading { figure }
import ./layout { Point }

with test_tabs

fn press_at(tab: BrowserTab, at: Point) {
  tab.point_at(css(".board"), at.x, at.y)
  tab.pointer_down()
  tab.pointer_up()
}

test "a press on the end of a hedge picks it up, and doesn't raise a spare beside it" {
  tab = open_tab("/#street-12")
  press_at(tab, Point { x: 240.0, y: -8.0 })
  expect figure(tab, "moves") == 0 and tab.count(css(".hedge.held")) == 1
}
