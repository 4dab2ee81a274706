// What the page does with a link that's damaged, or that names no street.
import test_tabs { BrowserTab, css, open_blank_tab, open_tab, wait }
import ./playing { open_quietly, play, swap }
import ./pointing { Player }
import ./reading { fence, figure, garden, gardens, prompt, street_name }

with test_tabs

const no_street = "That link names no street."

test "a link at the end of a sentence opens its street, and gets its clean address" {
  (link, name, par, address) = each(
    ("lot-42.", "Snoop Terrace", 2, "lot-42"),
    ("lot-42).", "Snoop Terrace", 2, "lot-42"),
    ("day-2027-01-09!", "Snoop Row", 3, "day-2027-01-09"),
  )
  tab = open_tab("/#{link}")
  expect street_name(tab) == name and figure(tab, "par") == par
  expect tab.address() == "/#{address}" and prompt(tab) != no_street
}

test "a link that names no street opens the first one, and says so until a garden is picked" {
  tab = open_tab(each("/#street-16", "/#street-99", "/#day-2027-02-30", "/#lot-4x2"))
  expect street_name(tab) == "Gnome Close" and tab.address() == "/#street-1"
  expect prompt(tab) == no_street
  tab.click(garden(1))
  expect prompt(tab) == "Swap the gnome with what? Pick any other garden."
}

test "an address with no link in it brings no message" {
  tab = open_tab(each("/", "/#"))
  expect street_name(tab) == "Gnome Close"
  expect prompt(tab) == "Pick an ornament, and then another to swap it with."
}

test "a link that names no street leaves the open one as it was" {
  tab = open_tab("/#street-5")
  play(tab, [:swap(0, 1)])
  before = gardens(tab)
  tab.visit("/#street-99")
  expect street_name(tab) == "Curtain Twitch Court" and gardens(tab) == before
  expect figure(tab, "moves") == 1 and prompt(tab) == no_street and tab.address() == "/#street-5"
}

// The router decodes a link first, and some of these mean something to it.
test "any link opens the street that it names, or the page says that it names none" {
  (link, named) = each(
    ("street-3.,;:!?)", some("street-3")),
    ("street-3?", some("street-3")),
    ("street-3%2E", some("street-3")),
    ("street-+03", some("street-3")),
    ("street-2...", some("street-2")),
    ("street-3.1", none),
    ("street-3]", none),
    ("street-3%20", none),
    ("street-3?x=1", none),
    ("street-3#", none),
    ("(street-3)", none),
    ("Street-3", none),
    ("lot-0.", none),
    ("%", none),
    ("%FF", none),
    (".", none),
  )
  is_new_visit = each(true, false)
  tab = open_blank_tab()
  tab.store(:local, "results", `{"fewest_moves":{"street-1":1}}`)
  if not is_new_visit { tab.visit("/#street-4") }
  tab.visit("/#{link}")
  expect tab.address() == "/#{named else (if is_new_visit { "street-2" } else { "street-4" })}"
  expect (prompt(tab) == no_street) == (named is none)
}

type Moment = in_hand | hinted | trading | won

fn reach(tab: BrowserTab, moment: Moment) {
  match moment {
    :in_hand => tab.click(garden(0))
    :hinted => tab.click("Hint")
    :trading => swap(tab, 0, 1)
    :won => {
      swap(tab, 0, 1)
      tab.click("Skip")
    }
  }
}

type Deed = pick | escape | hint | open_help | click_elsewhere | follow_good_link

test "at any point in a game, a bad link changes only the line, until the player does something" {
  moment = each(Moment.in_hand, :hinted, :trading, :won)
  (tab, twin) = (open_quietly("/#street-2"), open_quietly("/#street-2", browser: "twin"))
  for it in [tab, twin] { reach(it, moment) }
  tab.visit("/#lot-4x2")
  expect prompt(tab) == no_street and tab.address() == twin.address()
  expect gardens(tab) == gardens(twin) and figure(tab, "moves") == figure(twin, "moves")
  deed = each(Deed.pick, :escape, :hint, :open_help, :click_elsewhere, :follow_good_link)
  for it in [tab, twin] {
    match deed {
      :pick => it.press_in(garden(1), "enter")
      :escape => it.press("escape")
      :hint => it.press("h")
      :open_help => it.click("How to play")
      :click_elsewhere => it.click(css(".heading"))
      :follow_good_link => it.visit("/#street-2.")
    }
  }

  expect prompt(tab) == prompt(twin) and tab.screen() == twin.screen()
}

test "the message about a link outlasts the trades, and comes back for the same link" {
  tab = open_quietly("/#street-5")
  swap(tab, 0, 1)
  for _ in 0..2 {
    tab.visit("/#street-99")
    wait(10s)
    expect prompt(tab) == no_street
    tab.press("escape")
    expect prompt(tab) != no_street
  }
}

test "each shortcut and button ends the message about a link, even a step with nowhere to go" {
  tab = open_quietly("/#street-1")
  for key in ["left", "right", "u", "y", "r"] {
    tab.visit("/#street-99")
    tab.press("x")
    expect prompt(tab) == no_street
    tab.press(key)
    expect prompt(tab) != no_street
  }

  swap(tab, 1, 3)
  for button in ["Undo", "Redo", "Hint", "Strike out move 1", "Put it back", "Start over"] {
    tab.visit("/#street-99")
    expect prompt(tab) == no_street
    tab.click(button)
    expect prompt(tab) != no_street
  }

  tab.visit("/#street-99")
  tab.visit("/#street-2")
  expect prompt(tab) != no_street
}

// A finger that drags sends no click.
test "both ends of a drag end the message about a link" {
  player = Player(:finger, "/#street-1")
  tab = player.tab
  tab.visit("/#street-99")
  player.press(player.layout().ornament_spot(1))
  player.slide(player.layout().ornament_spot(3))
  expect prompt(tab) != no_street
  tab.visit("/#street-99")
  expect prompt(tab) == no_street and tab.count(css(".carried")) == 1
  if each(true, false) { player.let_go() } else { tab.cancel_touch() }
  expect prompt(tab) != no_street
}

test "the message that there's no spare hedge outlasts a good link, but not a bad one" {
  tab = open_quietly("/#street-4")
  invitation = prompt(tab)
  tab.click(fence(0, 1))
  tab.visit("/#street-4.")
  tab.press("left")
  tab.click(css(".heading"))
  expect prompt(tab).starts_with("There's no spare hedge.")
  tab.visit("/#street-99")
  tab.click(css(".heading"))
  expect prompt(tab) == invitation
}
