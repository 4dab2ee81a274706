import test_tabs { BrowserTab, css, open_tab }
import ../fence
import ../playing { open_quietly }
import ../reading { figure, garden, prompt }
import ./layout { Layout, Point, Shape }

with test_tabs

fn press_at(tab: BrowserTab, at: Point) {
  tab.point_at(css(".board"), at.x, at.y)
  tab.pointer_down()
  tab.pointer_up()
}

test "a press on the end of a hedge picks it up, and doesn't raise a spare beside it" {
  tab = open_tab("/#street-12")
  press_at(tab, Point { x: 240.0, y: -8.0 })
  expect figure(tab, "moves") == 0 and tab.count(css(".hedge.held")) == 1
}

// Street 9 has two spares, so a press that strays on to a bare fence would raise the second.
test "any hedge is picked up by a press at either end, on either side" {
  set_time_limit(120s)
  (shape, width, height) =
    each((Shape.wide, 1280, 1400), (Shape.low, 844, 390), (Shape.tall, 390, 1400))
  tab = open_quietly("/#street-9")
  tab.resize(width, height)
  for between in fence.all_among(5) {
    tab.click(reading.fence(between.low, between.high))
    tab.press("escape")
    line = Layout { shape, houses: 6 }.fence(between)

    // The leaves spread a little past the fence's ends.
    for share in [-0.04, 0.03, 0.97, 1.04] {
      for off in [-12.0, 12.0] {
        (x, y) = if line.from.x == line.to.x { (off, 0.0) } else { (0.0, off) }
        press_at(tab, line.at(share).plus(x, y))
        expect figure(tab, "moves") == 1 and tab.count(css(".hedge.held")) == 1
        tab.press("escape")
      }
    }

    tab.press("r")
  }
}

test "a fence that meets a hedge takes a press just clear of it" {
  (at, raised) = each((Point { x: 270.0 }, "1 2"), (Point { x: 256.0, y: -30.0 }, "0 2"))
  tab = open_tab("/#street-12")
  press_at(tab, at)
  expect tab.count(css(".hedge[data-fence='{raised}']")) == 1
}

test "a plus sign marks each fence that a hedge could go to" {
  tab = open_quietly("/#street-3")
  plus_sign = css(".opening")
  expect tab.count(plus_sign) == 3
  tab.click(garden(0))
  expect tab.count(css(".held[data-ornament=gnome]")) == 1 and tab.count(plus_sign) == 0
  tab.click(garden(0))
  tab.click("Fence between Ms. Abara and Mrs. Pym")
  expect tab.count(css(".hedge")) == 1 and tab.count(plus_sign) == 0
  tab.click("Hedge between Ms. Abara and Mrs. Pym")
  expect tab.count(plus_sign) == 2 and prompt(tab) == "Pick a bare fence to move this hedge to."
}
