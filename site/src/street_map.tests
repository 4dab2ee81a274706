import test_tabs { BrowserTab, css, open_blank_tab, open_tab, role, wait }
import ./playing { open_quietly, play, sign, swap }
import ./reading { figure, garden, gardens, prompt }

with test_tabs

fn street_name(tab: BrowserTab) -> Text { tab.texts(css(".heading h2")).join("") }

fn win_first_street(tab: BrowserTab, wasted_moves: Int) {
  for _ in 0..wasted_moves { swap(tab, 1, 3) }
  swap(tab, 0, 3)
  expect figure(tab, "green") == 0
}

test "choosing a street leaves the last one's moves and held ornament behind" {
  tab = open_tab("/")
  swap(tab, 1, 3)
  tab.click(garden(3))
  tab.click("Streets")
  tab.click(css("a[href='#street-3']"))
  expect not tab.is_visible(role(:dialog)) and street_name(tab) == "Privet Place"
  expect figure(tab, "moves") == 0 and tab.count(css(".held")) == 0
  tab.back()
  expect street_name(tab) == "Gnome Close"
}

test "an address that names no street opens the first one" {
  tab = open_tab("/#street-99")
  expect street_name(tab) == "Gnome Close" and tab.address() == "/#street-1"
}

test "a later visit begins at the first street that isn't won, but a reload stays put" {
  tab = open_tab("/")
  win_first_street(tab, 0)
  tab.reload()
  expect street_name(tab) == "Gnome Close"
  expect street_name(open_tab("/")) == "Roundabout Row"
}

test "the map keeps the best result, whichever came last" {
  set_time_limit(120s)
  tab = open_tab("/")
  for (wasted_moves, best, rosette) in [
    (4, 5, "Bronze"), (2, 3, "Silver"), (4, 3, "Silver"), (0, 1, "Gold"),
  ] {
    win_first_street(tab, wasted_moves)
    tab.reload()
    tab.click("Streets")
    expect tab.texts(css("a[href='#street-1'] small")) == ["4 houses · par 1 · best {best}"]
    expect tab.attribute(css(".sign .rosette"), "aria-label") == "{rosette} rosette"
    tab.click("Close")
    tab.click("Start over")
  }
}

test "two tabs keep each other's results" {
  (first, second) = (open_tab("/#street-1"), open_tab("/#street-3"))
  win_first_street(first, 0)
  second.click(reading.fence(1, 2))
  first.click("Streets")
  expect first.count(css(".sign .rosette.gold")) == 2
}

test "a street is in progress unless its game ends in a win, whichever scene it was left at" {
  tab = open_quietly("/#street-1")
  expect sign(tab, "street-1") == "par 1"
  swap(tab, 1, 3)
  tab.click("Undo")
  expect sign(tab, "street-1") == "par 1 · in progress"
  swap(tab, 0, 3)
  tab.click("Undo")
  expect sign(tab, "street-1") == "par 1 · best 1"
  swap(tab, 1, 3)
  expect sign(tab, "street-1") == "par 1 · best 1 · in progress"
  tab.click("Start over")
  expect sign(tab, "street-1") == "par 1 · best 1"
}

test "an open map hears of another tab's game, on the street of the day too" {
  (tab, other) = (open_quietly("/"), open_tab("/#day-2027-03-01"))
  tab.click("Streets")
  swap(other, 0, 1)
  expect tab.count(css(".in-progress")) == 1
    and tab.has_text(css("a[href^='#day-']"), "in progress")
  other.press("r")
  expect tab.count(css(".in-progress")) == 0
}

test "the street of the day is the same in another browser, and changes the next day" {
  (mine, theirs) = (open_tab("/"), open_tab("/", browser: "theirs"))
  for tab in [mine, theirs] {
    tab.click("Streets")
    tab.click(css("a[href^='#day-']"))
  }

  expect mine.screen() == theirs.screen() and mine.address().starts_with("/#day-")
  wait(24h)
  mine.click("Streets")
  mine.click(css("a[href^='#day-']"))
  expect mine.address() != theirs.address()
}

fn link_to_today(tab: BrowserTab) -> Text {
  tab.click("Streets")
  link = tab.attribute(css("a[href^='#day-']"), "href") else panic("the sign has no link")
  tab.click("Close")
  link
}

// A test's clock starts just after 09:00 UTC on March 1, 2027.
test "the street of the day changes at the device's own midnight" {
  (zone, until_midnight, today, tomorrow) = each(
    ("UTC", 15h, "03-01", "03-02"),
    ("Pacific/Honolulu", 1h, "02-28", "03-01"),
    ("Asia/Kolkata", 9h + 30m, "03-01", "03-02"),
    ("Pacific/Kiritimati", 1h, "03-01", "03-02"),
  )
  tab = open_blank_tab()
  tab.set_time_zone(zone)
  tab.visit("/")
  wait(until_midnight - 2m)
  expect link_to_today(tab) == "#day-2027-{today}"
  wait(4m)
  expect link_to_today(tab) == "#day-2027-{tomorrow}"
}

test "a friend who's sent a surprise street's address gets the same street" {
  tab = open_tab("/")
  tab.click("Streets")
  tab.click(css("button.sign"))
  expect tab.address().starts_with("/#lot-") and figure(tab, "green") >= 3
  expect open_tab(tab.address(), browser: "friend").screen() == tab.screen()
}

test "on a phone, the next street begins at the top of the page" {
  tab = open_tab("/")
  tab.resize(360, 500)
  win_first_street(tab, 0)
  tab.scroll_by(css("html"), 0.0, 200.0)
  expect tab.bounding_box(css("h1")).y < 0.0
  tab.click("Next street")
  expect tab.bounding_box(css("h1")).y >= 0.0
}

const no_street = "That link names no street."

test "a link at the end of a sentence opens its street, and gets its clean address" {
  (link, name, par, address) = each(
    ("lot-42.", "Snoop Terrace", 2, "lot-42"),
    ("lot-42).", "Snoop Terrace", 2, "lot-42"),
    ("day-2027-01-09!", "Snoop Row", 3, "day-2027-01-09"),
  )
  tab = open_tab("/#{link}")
  expect street_name(tab) == name and figure(tab, "par") == par
  expect tab.address() == "/#{address}" and prompt(tab) != no_street
}

test "a link that names no street says so, until a garden is picked" {
  tab = open_tab(each("/#street-16", "/#day-2027-02-30", "/#lot-4x2"))
  expect street_name(tab) == "Gnome Close" and prompt(tab) == no_street
  tab.click(garden(1))
  expect prompt(tab) == "Swap the gnome with what? Pick any other garden."
}

test "an address with no link in it brings no message" {
  tab = open_tab(each("/", "/#"))
  expect street_name(tab) == "Gnome Close"
  expect prompt(tab) == "Pick an ornament, and then another to swap it with."
}

test "a link that names no street leaves the open one as it was" {
  tab = open_tab("/#street-5")
  play(tab, [:swap(0, 1)])
  before = gardens(tab)
  tab.visit("/#street-99")
  expect street_name(tab) == "Curtain Twitch Court" and gardens(tab) == before
  expect figure(tab, "moves") == 1 and prompt(tab) == no_street and tab.address() == "/#street-5"
}

// The router decodes a link first, and some of these mean something to it.
test "any link opens the street that it names, or the page says that it names none" {
  (link, named) = each(
    ("street-3.,;:!?)", some("street-3")),
    ("street-3?", some("street-3")),
    ("street-3%2E", some("street-3")),
    ("street-+03", some("street-3")),
    ("street-2...", some("street-2")),
    ("street-3.1", none),
    ("street-3]", none),
    ("street-3%20", none),
    ("street-3?x=1", none),
    ("street-3#", none),
    ("(street-3)", none),
    ("Street-3", none),
    ("lot-0.", none),
    ("%", none),
    ("%FF", none),
    (".", none),
  )
  is_new_visit = each(true, false)
  tab = open_blank_tab()
  tab.store(:local, "results", `{"fewest_moves":{"street-1":1}}`)
  if not is_new_visit { tab.visit("/#street-4") }
  tab.visit("/#{link}")
  expect tab.address() == "/#{named else (if is_new_visit { "street-2" } else { "street-4" })}"
  expect (prompt(tab) == no_street) == (named is none)
}

type Moment = in_hand | hinted | trading | won

fn reach(tab: BrowserTab, moment: Moment) {
  match moment {
    :in_hand => tab.click(garden(0))
    :hinted => tab.click("Hint")
    :trading => swap(tab, 0, 1)
    :won => {
      swap(tab, 0, 1)
      tab.click("Skip")
    }
  }
}

test "at any point in a game, a bad link changes only the line, until the player does something" {
  moment = each(Moment.in_hand, :hinted, :trading, :won)
  (tab, twin) = (open_quietly("/#street-2"), open_quietly("/#street-2", browser: "twin"))
  for it in [tab, twin] { reach(it, moment) }
  tab.visit("/#lot-4x2")
  expect prompt(tab) == no_street and tab.address() == twin.address()
  expect gardens(tab) == gardens(twin) and figure(tab, "moves") == figure(twin, "moves")
  deed = each(0..6)
  for it in [tab, twin] {
    match deed {
      0 => it.press_in(garden(1), "enter")
      1 => it.press("escape")
      2 => it.press("h")
      3 => it.click("How to play")
      4 => it.click(css(".heading"))
      else => it.visit("/#street-2.")
    }
  }

  expect prompt(tab) == prompt(twin) and tab.screen() == twin.screen()
}

test "the message about a link outlasts the trades, and comes back for the same link" {
  tab = open_quietly("/#street-5")
  swap(tab, 0, 1)
  for _ in 0..2 {
    tab.visit("/#street-99")
    wait(10s)
    expect prompt(tab) == no_street
    tab.press("escape")
    expect prompt(tab) != no_street
  }
}
