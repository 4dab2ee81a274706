import test_tabs { BoundingBox, BrowserTab, css, open_tab, wait }
import ./playing { make_move, open_quietly, swap }
import ./reading {
  arrows, fence, figure, garden, gardens, marked, prompt, ranking, street_name, verdict,
}
import ./village

with test_tabs

test "the first street shows who has what, and who wants what" {
  tab = open_tab("/")
  expect gardens(tab) == [:flamingo, :gnome, :duck, :fountain]
  expect ranking(tab, 0) == ["fountain", "gnome", "flamingo", "duck"]
  expect marked(tab, 0, "unseen") == [:fountain] and marked(tab, 0, "envied") == [:gnome]
  expect marked(tab, 0, "owned") == [:flamingo] and marked(tab, 0, "scorned") == [:duck]
  expect arrows(tab) == [(0, 1), (3, 1)]
  expect figure(tab, "green") == 2 and tab.count(css(".neighbor.green")) == 2
}

test "the example in the README wins street 5" {
  tab = open_quietly("/#street-5")
  expect street_name(tab) == "Curtain Twitch Court"
  expect figure(tab, "green") == 3 and figure(tab, "par") == 2
  for name in ["Rev. Quill", "Ms. Abara"] { tab.click("{name}'s garden") }
  expect tab.is_visible("You swapped Rev. Quill's flamingo and Ms. Abara's gnome.")
  expect figure(tab, "green") == 4 and arrows(tab, ".on-ring").size == 4
  wait(2s)
  obi = tab.attribute("Mr. Obi's garden", "aria-description") else ""
  expect figure(tab, "green") == 1 and obi.contains("points at Ms. Abara's gnome")
  tab.click("Fence between Ms. Abara and Mr. Obi")
  expect verdict(tab) == "Peace in 2 moves! Gold. It can't be done in fewer."
}

test "two gardens swap their ornaments, and Undo swaps them back" {
  tab = open_tab("/")
  expect tab.is_disabled("Undo")
  tab.click(garden(1))
  expect prompt(tab) == "Swap the gnome with what? Pick any other garden."
  tab.click(garden(3))
  expect gardens(tab) == [:flamingo, :fountain, :duck, :gnome] and figure(tab, "moves") == 1
  tab.click("Undo")
  expect gardens(tab) == [:flamingo, :gnome, :duck, :fountain] and figure(tab, "moves") == 0
}

test "an ornament is put down by a second click or by Escape, at no cost" {
  tab = open_tab("/")
  swap(tab, 1, 1)
  tab.click(garden(2))
  expect tab.count(css(".piece.held")) == 1
  tab.press("escape")
  expect tab.count(css(".piece.held")) == 0 and figure(tab, "moves") == 0
}

test "the street can be won by keyboard, and then takes no more moves" {
  tab = open_tab("/")
  tab.press_in(garden(0), "enter")
  tab.press_in(garden(3), "space")
  expect figure(tab, "green") == 0 and arrows(tab).is_empty()
  tab.press_in(garden(0), "enter")
  tab.press_in(garden(1), "enter")
  expect figure(tab, "moves") == 1
}

test "a spare hedge is raised on a fence, and hides what's behind it" {
  tab = open_tab("/#street-3")
  expect arrows(tab) == [(2, 1)] and figure(tab, "spare") == 1
  tab.click(fence(1, 2))
  expect tab.count(css(".hedge[data-fence='1 2']")) == 1
  expect arrows(tab).is_empty() and marked(tab, 2, "unseen") == [:flamingo]
  expect figure(tab, "spare") == 0 and figure(tab, "moves") == 1
}

test "with no spare, a bare fence asks for a hedge to be picked up first" {
  tab = open_tab("/#street-3")
  tab.click(fence(0, 1))
  tab.click(fence(1, 2))
  expect prompt(tab) == "There's no spare hedge. Pick up one that's standing first."
  expect figure(tab, "moves") == 1

  tab.click(fence(0, 1))
  tab.click(fence(1, 2))
  expect tab.count(css(".hedge")) == 1 and tab.count(css(".hedge[data-fence='1 2']")) == 1
  expect figure(tab, "moves") == 2

  tab.click("Start over")
  expect tab.count(css(".hedge")) == 0 and figure(tab, "spare") == 1 and figure(tab, "moves") == 0
}

test "on a phone the street runs down the page, and nothing spills off the side" {
  tab = open_tab("/#street-{each(1, 15)}")
  tab.resize(360, 740)
  expect tab.bounding_box(garden(2)).x == tab.bounding_box(garden(0)).x
  expect not tab.overflows_horizontally(css("html"))
  tab.resize(1280, 800)
  expect tab.bounding_box(garden(2)).y == tab.bounding_box(garden(0)).y
}

fn overlap(a: BoundingBox, b: BoundingBox) -> Bool {
  across = min(a.x + a.width, b.x + b.width) - max(a.x, b.x)
  down = min(a.y + a.height, b.y + b.height) - max(a.y, b.y)
  across > 0.5 and down > 0.5
}

fn is_inside(inner: BoundingBox, outer: BoundingBox) -> Bool {
  inner.x >= outer.x
    and inner.y >= outer.y
    and inner.x + inner.width <= outer.x + outer.width
    and inner.y + inner.height <= outer.y + outer.height
}

fn expect_all_in_view(tab: BrowserTab, window: BoundingBox) {
  parts = tab.bounding_boxes(
    css("h1, .heading h2, nav, .tally div, .board, #scene, .prompt, .skip, .buttons > *")
  )
  for i, part in parts {
    expect is_inside(part, window) and not parts[..i].any(other => overlap(part, other))
  }

  expect not tab.overflows_horizontally(css("html"))
  board = tab.bounding_box(css(".board"))
  drawn = tab.bounding_boxes(css(".lawn, .wall, .roof"))
  expect drawn.size == 3 * 8 and drawn.all(it => is_inside(it, board))
  icons = tab.bounding_boxes(css(".choice use"))
  expect icons.size == 8 * 8 and icons.all(it => max(it.width, it.height) >= 14.0)
  if figure(tab, "green") == 0 {
    expect not overlap(tab.bounding_box(css(".verdict .rosette")), board)
  } else {
    names = tab.bounding_boxes(css(".name"))
    for arrow in tab.bounding_boxes(css(".arrow")) {
      expect not names.any(name => overlap(arrow, name))
    }
  }
}

test "a phone shows the largest streets whole, in every scene, and with a hint" {
  set_time_limit(120s)
  (number, (width, height)) = (each(14, 15), each((390, 664), (844, 390)))
  window = BoundingBox { x: 0.0, y: 0.0, width: F64(width), height: F64(height) }
  tab = open_quietly("/#street-{number}")
  tab.set_reduced_motion(true)
  tab.resize(width, height)
  picture = tab.bounding_box(css(".board"))
  for move in village.numbered(number).solution {
    expect_all_in_view(tab, window)
    tab.click("Hint")
    expect_all_in_view(tab, window)
    make_move(tab, move)
    while tab.is_visible("Skip") {
      expect_all_in_view(tab, window)
      tab.click("Forward")
    }
  }

  expect verdict(tab).contains("Gold.") and tab.bounding_box(css(".board")) == picture
  expect_all_in_view(tab, window)
}

test "on an upright phone, each place's number is just left of its icon, and overlaps none" {
  tab = open_quietly("/#street-{each(1, 3, 6, 8, 11, 14, 15)}")
  tab.resize(390, 664)
  numbers = tab.bounding_boxes(css(".beside"))
  cells = tab.bounding_boxes(css(".choice rect"))
  icons = tab.bounding_boxes(css(".choice use"))
  walls = tab.bounding_boxes(css(".wall"))
  expect numbers.size == walls.size * walls.size
  for i, number in numbers {
    expect not (cells + icons).any(it => overlap(number, it))
    expect (cells[i].x - number.x - number.width).abs() < 1.0
    expect cells[i].y < number.y and number.y + number.height < cells[i].y + cells[i].height
    expect is_inside(number, walls[i / walls.size]) and max(icons[i].width, icons[i].height) >= 14.0
  }
}

test "a phone still shows the whole street after a move is struck out, and put back" {
  (width, height) = each((390, 664), (844, 390))
  tab = open_quietly("/#street-14")
  tab.set_reduced_motion(true)
  tab.resize(width, height)
  swap(tab, 0, 3)
  for button in ["Strike out move 1", "Put it back"] {
    tab.click(button)
    tab.scroll_by(css("html"), 0, F64(-height))
    expect_all_in_view(tab, BoundingBox { x: 0.0, y: 0.0, width: F64(width), height: F64(height) })
  }
}

test "the ornament under the pointer, or else in hand, is picked out in every ranking" {
  tab = open_tab("/")
  tab.hover(garden(2))
  for house in 0..4 { expect marked(tab, house, "traced") == [:duck] }
  tab.click(garden(1))
  tab.hover(garden(0))
  for house in 0..4 { expect marked(tab, house, "traced") == [:gnome] }
}

test "the sound stays off after a reload" {
  tab = open_tab("/")
  tab.click("Turn sound off")
  tab.reload()
  expect tab.is_visible("Turn sound on") and not tab.is_visible("Turn sound off")
}

test "a screen reader hears what the picture says of a garden" {
  tab = open_tab("/")
  expect tab.attribute("Ms. Diaz's garden", "aria-description")
    == "Has the flamingo. Green, and points at Miss Finch's gnome. Ranking, best first: fountain, gnome, flamingo, duck."
}

test "clicking about at random breaks nothing" {
  set_time_limit(120s)
  tab = open_quietly("/#street-{each(4, 9, 15)}")
  tab.run_random_steps(60)
}
