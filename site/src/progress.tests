import test_tabs { BrowserTab, css, open_tab, role, wait }
import ./playing { open_quietly, play_and_skip, quiet_tab, signs, swap }
import ./reading { fence, figure }

with test_tabs

fn open_with(key: Str, saved: Str, address: Str = "/") -> BrowserTab {
  tab = quiet_tab()
  tab.store(:local, key, saved)
  tab.visit(address)
  tab
}

// The signs of the first five streets. No other may show a result.
fn first_signs(tab: BrowserTab) -> List<Text> {
  lines = signs(tab, "a.sign")
  expect not lines[5..].any(line => line.contains("best"))
  lines[..5].list()
}

test "results that an earlier version saved are still read, and a win keeps the rest" {
  tab = open_with("results", `{"fewest_moves":{"street-2":4,"street-5":2,"street-99":1}}`)
  swap(tab, 0, 3)
  expect first_signs(tab)
    == ["par 1 · best 1", "par 1 · best 4", "par 1", "par 1", "par 2 · best 2"]
  expect tab.stored(:local, "results")
    == `{"fewest_moves":{"street-2":4,"street-5":2,"street-99":1,"street-1":1}}`
}

test "results that can't be read are set aside, and the next win is saved" {
  damaged = each(
    `{"fewest_moves":{"street-1":1`,
    `[1, 2]`,
    `{"fewest_moves":{"street-1":"one"}}`,
    `{"fewest_moves":{"street-1":1e99}}`,
  )
  tab = open_with("results", damaged)
  expect tab.address() == "/#street-1"
  swap(tab, 0, 3)
  tab.reload()
  expect first_signs(tab) == ["par 1 · best 1", "par 1", "par 1", "par 1", "par 2"]
  expect tab.stored(:local, "results.unread") == damaged
}

test "one entry that can't be read hides no other, and the next win sets the old text aside" {
  damaged = `{"fewest_moves":{"street-1":1,"street-2":4,"street-3":"x"}}`
  tab = open_with("results", damaged)
  expect tab.address() == "/#street-3"
  expect first_signs(tab) == ["par 1 · best 1", "par 1 · best 4", "par 1", "par 1", "par 2"]
  tab.click(fence(1, 2))
  tab.reload()
  expect first_signs(tab)
    == ["par 1 · best 1", "par 1 · best 4", "par 1 · best 1", "par 1", "par 2"]
  expect tab.stored(:local, "results.unread") == damaged
}

test "a result under par can't be real, so it earns nothing and a real win replaces it" {
  tab = open_with(
    "results",
    `{"fewest_moves":{"street-1":0,"street-2":-3,"street-4":2,"street-5":1}}`,
  )
  expect tab.address() == "/#street-1"
  expect first_signs(tab) == ["par 1", "par 1", "par 1", "par 1 · best 2", "par 2"]
  for (a, b) in [(1, 3), (1, 3), (0, 3)] { swap(tab, a, b) }
  tab.reload()
  expect first_signs(tab) == ["par 1 · best 3", "par 1", "par 1", "par 1 · best 2", "par 2"]
}

test "a visit begins at the first gap in the results, or at the start if there's none" {
  (gap, first) = each((15, 15), (7, 7), (0, 1))
  won = List.filled_by(15, i => i + 1).filter(it => it != gap).map(it => "\"street-{it}\":4")
  tab = open_with("results", `{"fewest_moves":{` + won.join(",") + "}}")
  expect tab.address() == "/#street-{first}"
}

test "a sound setting that can't be read leaves the sound on, and can be changed" {
  tab = open_with("sound", "loud")
  tab.click("Turn sound off")
  tab.reload()
  expect tab.is_visible("Turn sound on")
}

test "with storage full, a win still counts, the player is told, and nothing saved is lost" {
  saved = `{"fewest_moves":{"street-2":4}}`
  tab = open_with("results", saved)
  tab.set_storage_full(true)
  swap(tab, 0, 3)
  expect figure(tab, "green") == 0 and tab.is_visible("Next street")
  expect tab.has_text(role(:alert), "Your changes couldn't be saved on this device.")
  expect first_signs(tab) == ["par 1 · best 1", "par 1 · best 4", "par 1", "par 1", "par 2"]
  expect tab.stored(:local, "results") == saved

  // Once there's room, the next win saves both.
  tab.set_storage_full(false)
  tab.click("Streets")
  tab.click(css("a[href='#street-3']"))
  tab.click(fence(1, 2))
  tab.reload()
  expect first_signs(tab)
    == ["par 1 · best 1", "par 1 · best 4", "par 1 · best 1", "par 1", "par 2"]
}

test "a tab that once found storage full saves again, though another tab has saved since" {
  (tab, other) = (open_with("results", "\{}"), open_tab("/#street-3"))
  tab.set_storage_full(true)
  swap(tab, 0, 3)
  tab.set_storage_full(false)
  other.click(fence(1, 2))
  tab.click("Next street")
  swap(tab, 0, 1)
  tab.reload()
  expect first_signs(tab)
    == ["par 1 · best 1", "par 1 · best 1", "par 1 · best 1", "par 1", "par 2"]
}

test "a tab with a win that's waiting for room still hears what another tab saves" {
  (tab, other) = (open_with("results", "\{}"), open_tab("/#street-3"))
  tab.set_storage_full(true)
  swap(tab, 0, 3)
  tab.set_storage_full(false)
  other.click(fence(1, 2))
  expect first_signs(tab) == ["par 1 · best 1", "par 1", "par 1 · best 1", "par 1", "par 2"]
}

type Player = first | second
type Deed = win_first_street(in_par: Bool) | win_third_street(in_par: Bool) | reload
data Step { player: Player, deed: Deed, is_full: Bool }
type Steps = List<Step> where it.size <= 8

fn begin(tab: BrowserTab, slug: Str) {
  tab.click("Streets")
  tab.click(css("a[href='#{slug}']"))
  tab.press("r")

  // Any sooner, the page would ask where the next press is, which would move the test to Chromium.
  wait(1s)
}

// Returns the street that was won, if any.
fn carry_out(tab: BrowserTab, deed: Deed) -> Text? {
  match deed {
    :win_first_street(in_par) => {
      begin(tab, "street-1")
      if not in_par {
        for _ in 0..2 { swap(tab, 1, 3) }
      }

      swap(tab, 0, 3)
      "street-1"
    }
    :win_third_street(in_par) => {
      begin(tab, "street-3")
      if not in_par {
        for _ in 0..2 { tab.click(fence(0, 1)) }
      }

      tab.click(fence(1, 2))
      "street-3"
    }
    :reload => {
      tab.reload()
      none
    }
  }
}

type Win = (Text, Int)

fn fewest(wins: [Win], slug: Str) -> Int? { wins.filter(it => it.0 == slug).map(it => it.1).min() }

test "in any order of wins, reloads and full storage, two tabs lose no win that had room" (
  steps: Steps,
) {
  set_time_limit(120s)
  tabs = [open_with("results", "\{}"), open_tab("/")]
  var saved = List<Win>(), waiting = [List<Win>(), List<Win>()]
  for step in steps {
    player = Int(step.player)
    for tab in tabs { tab.set_storage_full(step.is_full) }
    if carry_out(tabs[player], step.deed) is some(slug) {
      waiting[player].push((slug, figure(tabs[player], "moves")))
      if not step.is_full { saved.append(replace(edit waiting[player], [])) }
    } else {
      waiting[player].clear()
    }

    stored = json.decode<Results>(tabs[0].stored(:local, "results") else "").fewest_moves
    for slug in ["street-1", "street-3"] { expect stored.get(slug) == fewest(saved, slug) }
  }

  // Each tab's map has what's saved, and its own wins that are still waiting for room.
  for player, tab in tabs {
    shown = first_signs(tab)
    for (line, slug) in [(0, "street-1"), (2, "street-3")] {
      best = fewest(saved + waiting[player], slug).map(moves => " · best {moves}")
      expect shown[line] == "par 1{best else ""}"
    }
  }
}

test "a worse win doesn't replace a better one that another tab saved unheard" {
  tab = open_tab("/")
  tab.store(:local, "results", `{"fewest_moves":{"street-1":1}}`, is_heard: false)
  for (a, b) in [(1, 3), (1, 3), (0, 3)] { swap(tab, a, b) }
  expect tab.stored(:local, "results") == `{"fewest_moves":{"street-1":1}}`
}

test "a win on a street of the day is saved under its date, and one on a surprise isn't" {
  tab = open_quietly("/#lot-42")
  play_and_skip(tab, [:swap(1, 4), :swap(0, 4)])
  expect figure(tab, "green") == 0 and tab.stored(:local, "results") is none
  tab.visit("/#day-2027-01-09")
  play_and_skip(tab, [:swap(2, 3), :swap(0, 5)])
  expect tab.stored(:local, "results") is none
  tab.click(fence(1, 2))
  expect tab.stored(:local, "results") == `{"fewest_moves":{"day-2027-01-09":3}}`
}

type Damage = text | digits | null | fraction | huge | flag | list | object | half_a_pair | deep
type Moves = Int where -1 <= it <= 6
type Value = count(Moves) | damaged(Damage)
type Number = Int where 1 <= it <= 5
data Entry { street: Number, value: Value }
type Entries = List<Entry> where it.size <= 8

fn Value.written(self) -> Text {
  match self {
    :count(moves) => "{moves}"
    :damaged(:text) => `"x"`
    :damaged(:digits) => `"2"`
    :damaged(:null) => "null"
    :damaged(:fraction) => "2.5"
    :damaged(:huge) => "9".repeat(30)
    :damaged(:flag) => "true"
    :damaged(:list) => "[2]"
    :damaged(:object) => `{"street-1":2}`
    :damaged(:half_a_pair) => `"\ud800"`
    :damaged(:deep) => "[".repeat(300) + "]".repeat(300)
  }
}

fn signs_for(entries: [Entry]) -> List<Text> {
  List.filled_by(5, i => {
    par = if i == 4 { 2 } else { 1 }
    good = entries.filter_map(it => match it.value {
      :count(moves) if it.street == i + 1 and moves >= par => some(Int(moves))
      else => none
    })

    if good.min() is some(best) { "par {par} · best {best}" } else { "par {par}" }
  })
}

// A street may have several entries, as it could in text that was edited by hand.
fn expect_good_entries_to_last(entries: [Entry]) {
  written = entries.map(it => "\"street-{it.street}\":{it.value.written()}")
  saved = `{"fewest_moves":{` + written.join(",") + "}}"
  tab = open_with("results", saved, "/#street-1")
  expect first_signs(tab) == signs_for(entries)
  swap(tab, 0, 3)
  tab.reload()
  expect first_signs(tab) == signs_for(entries + [Entry { street: 1, value: :count(1) }])
  if entries.any(it => it.value is :damaged(_)) {
    expect tab.stored(:local, "results.unread") == saved
  }
}

test "whatever the other entries hold, a good result is shown and outlasts a save" (
  entries: Entries,
) {
  set_time_limit(120s)
  expect_good_entries_to_last(entries)
}

test "a good result outlasts every kind of damage, even under its own street's name" {
  damaged = Damage.all.map(it => Entry { street: 2, value: :damaged(it) })
  counts = [5, 2, 1, 3].map(moves => Entry { street: 5, value: :count(moves) })
  expect_good_entries_to_last(damaged + [Entry { street: 2, value: :count(4) }] + damaged + counts)
}

test "damage that comes while the page is open, heard or not, costs no other result" {
  damaged = `{"fewest_moves":{"street-3":null,"street-2":4}}`
  tab = open_with("results", "\{}")
  tab.store(:local, "results", damaged, is_heard: each(true, false))
  if each(false, true) {
    tab.set_storage_full(true)
    swap(tab, 0, 3)
    expect tab.stored(:local, "results") == damaged
    tab.set_storage_full(false)
    tab.press("r")
  }

  swap(tab, 0, 3)
  expect tab.stored(:local, "results") == `{"fewest_moves":{"street-2":4,"street-1":1}}`
  expect tab.stored(:local, "results.unread") == damaged
}
