import random
import test_tabs { BrowserTab, css, open_tab, role, wait }
import ./fence
import ./playing {
  exchange, one_of, open_quietly, play_and_skip, play_swaps, sign, solution_of, swap,
  swap_on_street_14,
}
import ./reading { figure, garden, gardens, prompt, scene, verdict }

with test_tabs

fn kept_streets(tab: BrowserTab) -> List<Text> {
  tab.stored_keys(:local).filter_map(key => Text(try key.strip_prefix("game/")))
}

fn move_on_lots(tab: BrowserTab, first: Int, last: Int) {
  for lot in first..=last {
    tab.visit("/#lot-{lot}")
    swap(tab, 0, 1)
  }
}

test "a street that's left at a ring reopens at the end of its trades, with its later scenes" {
  tab = open_quietly("/#lot-42")
  play_swaps(tab, [(:gnome, :cat), (:windmill, :fountain)])
  for _ in 0..3 { tab.click("Back") }
  expect scene(tab) == "2 of 5"
  tab.visit("/#street-1")
  tab.visit("/#lot-42")
  for _ in 0..2 {
    expect scene(tab) == "3 of 5" and figure(tab, "moves") == 1 and figure(tab, "green") == 4
    expect (tab.attribute("Major Tubb's garden", "aria-description") else "").starts_with(
      "Has the gnome."
    )
    tab.reload()
  }

  tab.click("Redo")
  expect verdict(tab).contains("Gold.")
  for button in ["Undo", "Undo", "Start over"] { tab.click(button) }
  expect scene(tab) == "1 of 1"
  tab.reload()
  expect scene(tab) == "1 of 1" and kept_streets(tab).is_empty()
}

type Input = step | pick_fences | pick_gardens

test "after any moves and steps, a reload shows what skipping the trades would" {
  set_time_limit(120s)
  slug = each("street-12", "street-15", "day-2027-01-09")
  tab = open_quietly("/#{slug}")
  var rng = random.new(slug.size)
  for _ in 0..25 {
    match one_of(edit rng, [Input.step, :pick_fences, :pick_gardens, :pick_gardens]) {
      :step => tab.press(rng.sample(["left", "right", "u", "y"], 1)[0])
      :pick_fences => for _ in 0..2 {
        on = rng.sample(fence.all_among(5), 1)[0]
        tab.press_in(reading.fence(on.low, on.high), "enter")
      }
      :pick_gardens => for _ in 0..2 { tab.press_in(garden(rng.below(5)), "enter") }
    }

    tab.press("escape")
    before = (tab.screen(), gardens(tab), reading.arrows(tab))
    tab.reload()
    expect (tab.screen(), gardens(tab), reading.arrows(tab)) == before
  }
}

test "the last 30 unfinished games are kept, and opening a street doesn't count" {
  set_time_limit(120s)
  tab = open_quietly("/")
  move_on_lots(tab, 1, 31)
  tab.visit("/#lot-32")
  tab.reload()
  for (lot, moves) in [(1, 0), (2, 1), (31, 1)] { expect moves_on(tab, "lot-{lot}") == moves }

  // A step makes lot 2 the newest, but a hint or a step with nowhere to go leaves lot 3 the oldest.
  for (lot, key) in [(2, "left"), (3, "h"), (3, "right")] {
    tab.visit("/#lot-{lot}")
    tab.press(key)
  }

  move_on_lots(tab, 32, 32)
  expected = List.filled_by(29, i => "lot-{i + 4}") + ["lot-2"]
  expect kept_streets(tab) == expected.sorted()
}

fn win_lots(tab: BrowserTab, first: Int, last: Int) {
  for lot in first..=last {
    tab.visit("/#lot-{lot}")
    play_and_skip(tab, solution_of("lot-{lot}"))
  }
}

fn scene_on(tab: BrowserTab, slug: Str) -> Text {
  tab.visit("/#{slug}")
  scene(tab)
}

fn moves_on(tab: BrowserTab, slug: Str) -> Int {
  tab.visit("/#{slug}")
  figure(tab, "moves")
}

test "thirty won games don't push out an unfinished one" {
  set_time_limit(240s)
  tab = open_quietly("/#street-14")
  swap_on_street_14(tab, to: 1)
  win_lots(tab, 1, 30)
  expect scene_on(tab, "street-14") == "2 of 2" and scene_on(tab, "lot-1") == "1 of 1"
  tab.visit("/#lot-2")
  expect verdict(tab).contains("Gold.") and sign(tab, "street-14") == "par 3 · in progress"
}

test "a game that's just been won stays, but is the next to make way" {
  set_time_limit(240s)
  tab = open_quietly("/")
  move_on_lots(tab, 1, 30)
  tab.visit("/#street-1")
  swap(tab, 0, 3)
  tab.reload()
  expect verdict(tab).contains("Gold.")
  for (lot, moves) in [(1, 0), (2, 1)] { expect moves_on(tab, "lot-{lot}") == moves }

  tab.visit("/#street-14")
  swap_on_street_14(tab, to: 1)
  expect scene_on(tab, "street-1") == "1 of 1"
  expect moves_on(tab, "lot-2") == 1 and sign(tab, "street-1") == "par 1 · best 1"
}

test "Strike out and Put it back each make a game the newest" {
  set_time_limit(120s)
  (button, moves) = each(("Strike out move 1", 1), ("Put it back", 2))
  tab = open_quietly("/#street-1")
  for _ in 0..2 { swap(tab, 1, 3) }
  if button == "Put it back" { tab.click("Strike out move 1") }
  other = open_tab("/")
  move_on_lots(other, 1, 29)
  tab.click(button)
  move_on_lots(other, 30, 30)
  expect kept_streets(tab).size == 30 and not kept_streets(tab).has("lot-1")
  expect figure(open_tab("/#street-1"), "moves") == moves
}

test "a step that isn't kept doesn't make the street's game newer" {
  set_time_limit(120s)
  (first, second) = (open_quietly("/#street-1"), open_tab("/#street-1"))
  exchange(first, :gnome, :fountain)
  exchange(second, :flamingo, :gnome)
  move_on_lots(second, 1, 29)
  first.click("Back")
  move_on_lots(second, 30, 30)
  first.reload()
  expect scene(first) == "1 of 1" and moves_on(second, "lot-1") == 1
}

test "a game that's put back after Start over needs a place among the 30 again" {
  set_time_limit(120s)
  first = open_quietly("/#street-1")
  exchange(first, :gnome, :fountain)
  first.press("r")
  second = open_tab("/")
  move_on_lots(second, 1, 30)
  first.click("Put it back")
  first.reload()
  expect scene(first) == "2 of 2" and kept_streets(first).size == 30
  expect moves_on(second, "lot-1") == 0 and moves_on(second, "lot-2") == 1
}

test "two tabs keep each other's games, and damage to one leaves the other" {
  (first, second) = (open_quietly("/#street-5"), open_tab("/#street-13"))
  exchange(first, :flamingo, :gnome)
  exchange(second, :globe, :duck)
  third = open_tab("/")
  for number in [5, 13] {
    expect sign(third, "street-{number}") == "par 2 · in progress"
    third.visit("/#street-{number}")
    expect scene(third) == "3 of 3"
  }

  third.store(
    :local,
    "game/street-13",
    `{"order":2,"moves":[{"raise":{"low":0,"high":1}}],"moves_shown":1}`,
  )
  for tab in [first, second, third] { tab.close() }
  tab = open_tab("/#street-13")
  expect scene(tab) == "1 of 1" and tab.count(role(:alert)) == 0
  expect prompt(tab) == prompt(open_tab("/#street-13", browser: "new"))
  expect sign(tab, "street-13") == "par 2"
  tab.visit("/#street-5")
  expect scene(tab) == "3 of 3"
}

test "on one street, no tab changes another's screen, and a step leaves the other's game kept" {
  (first, second) = (open_quietly("/#street-13"), open_tab("/#street-13"))
  exchange(first, :globe, :duck)
  expect scene(second) == "1 of 1"

  // With nothing to start over, R forgets nothing.
  second.press("r")
  expect scene(open_tab("/#street-13")) == "3 of 3"
  swap(second, 0, 1)
  second.press("u")

  // The first tab's trades run on, but that's no deed.
  wait(10s)
  expect scene(first) == "3 of 3" and open_tab("/#street-13").screen() == second.screen()
  untouched = second.screen()
  key = each("left", "u", "r")
  first.press(key)
  expect second.screen() == untouched
  visitor = open_tab("/#street-13")
  if key == "r" { expect scene(visitor) == "1 of 1" } else { expect visitor.screen() == untouched }
}

test "looking back in an old tab leaves a longer game, but a move there replaces it" {
  first = open_quietly("/#street-14")
  swap_on_street_14(first, to: 1)
  second = open_tab("/#street-14")
  swap_on_street_14(second, from: 1, to: 3)
  second.close()
  first.click("Back")
  expect scene(first) == "1 of 2"
  if each(false, true) {
    play_swaps(first, [(:fountain, :duck)])
    first.reload()
    expect figure(first, "moves") == 1 and first.is_disabled("Redo")
    expect first.has_text(css(".deed p"), "duck")
  } else {
    first.reload()
    expect scene(first) == "5 of 5" and figure(first, "moves") == 3 and figure(first, "green") == 3
  }
}

fn kept_moves(tab: BrowserTab, slug: Str) -> List<Move> {
  json.decode<KeptGame>(tab.stored(:local, key_of(slug)) else return []).moves
}

// Returns false if there was nothing to press.
fn click_if_there(tab: BrowserTab, button: Str) -> Bool {
  if not tab.is_visible(button) or tab.is_disabled(button) { return false }
  tab.click(button)
  true
}

type Deed = step | reload | strike_or_restart | swap

const deeds: List<Deed> = [
  :step, :step, :step, :step, :reload, :strike_or_restart, :strike_or_restart, :swap, :swap, :swap,
]

test "whatever two tabs do on a street, no step changes its kept moves, and any other deed decides" {
  set_time_limit(120s)
  var rng = random.new(each(0..4))
  tabs = [open_quietly("/#street-14"), open_tab("/#street-14")]
  visitor = open_tab("/#street-14")
  for _ in 0..30 {
    tab = tabs[rng.below(2)]
    before = kept_moves(tab, "street-14")
    match one_of(edit rng, deeds) {
      :step => {
        tab.press(rng.sample(["left", "right", "u", "y"], 1)[0])
        expect before.is_empty() or kept_moves(tab, "street-14") == before
        tab.press("escape")
        continue
      }
      :reload => {
        tab.reload()
        continue
      }
      :strike_or_restart => {
        button = rng.sample(["Strike out move 1", "Put it back", "Start over"], 1)[0]
        if not click_if_there(tab, button) { continue }
      }
      :swap => swap(tab, rng.below(4), 4 + rng.below(4))
    }

    tab.press("escape")
    visitor.reload()
    expect scene(visitor) == scene(tab) and gardens(visitor) == gardens(tab)
  }
}

type Meanwhile = stepped | started_over | unreadable | unplayable

test "a step is kept if the street has the same game, or none that can be reopened" {
  tab = open_quietly("/#street-1")
  swap(tab, 1, 3)
  match each(Meanwhile.stepped, :started_over, :unreadable, :unplayable) {
    :stepped => for key in ["u", "y"] { open_tab("/#street-1").press(key) }
    :started_over => open_tab("/#street-1").press("r")
    :unreadable => tab.store(:local, "game/street-1", "?")
    :unplayable =>
      tab.store(:local, "game/street-1", `{"order":1,"moves":[{"swap":[1,9]}],"moves_shown":1}`)
  }

  tab.click("Back")
  tab.reload()
  expect scene(tab) == "1 of 2"
}

test "a step doesn't bring back a move that another tab struck out" {
  tab = open_quietly("/#street-1")
  for _ in 0..2 { swap(tab, 1, 3) }
  open_tab("/#street-1").click("Strike out move 2")
  tab.click("Back")
  tab.reload()
  expect scene(tab) == "2 of 2"
}

test "once there's room, a step keeps a move that had none, unless a kept move would be lost" {
  (meanwhile, kept) = each(("nothing", "2 of 4"), ("undo", "2 of 2"), ("other tab", "1 of 2"))
  tab = open_quietly("/#street-14")
  swap_on_street_14(tab, to: 1)
  tab.set_storage_full(true)
  if meanwhile == "undo" { tab.click("Undo") }
  swap_on_street_14(tab, from: 1)
  tab.set_storage_full(false)
  if meanwhile == "other tab" { open_tab("/#street-14").click("Undo") }
  tab.click("Undo")
  tab.reload()
  expect scene(tab) == kept
}

test "a game is kept as it was first written, with its ending, and a link doesn't carry it" {
  written = `{"order":1,"moves":[{"raise":{"low":0,"high":1}},`
    + `{"shift":[{"low":0,"high":1},{"low":0,"high":2}]},{"swap":[0,2]}],"moves_shown":3}`
  tab = open_quietly("/#street-3")
  for (low, high) in [(0, 1), (0, 1), (0, 2)] { tab.click(reading.fence(low, high)) }
  swap(tab, 0, 2)
  expect tab.stored(:local, "game/street-3") == written.replace(":3}", `:3,"is_won":false}`)
  expect tab.address() == "/#street-3"
  friend = open_tab(tab.address(), browser: "friend")
  expect scene(friend) == "1 of 1"

  // The first version's games have no ending, and still reopen.
  friend.store(:local, "game/street-3", written)
  friend.reload()
  tab.press("escape")
  expect friend.screen().contains("You swapped") and scene(friend) == scene(tab)
}

// Swapping houses 0 and 3 wins street 1, which has four houses and no hedge.
test "a game that can't be read or played starts afresh, and the next move is kept" {
  moves = each(
    `[{"swap":[1,3]}`,
    `[{"swap":[1,3]},{"swap":[1,1]}]`,
    `[{"swap":[1,4]}]`,
    `[{"swap":[-1,3]}]`,
    `[{"swap":[1,99999999999999999999]}]`,
    `[{"swap":[0,3]},{"swap":[1,3]}]`,
    `[{"raise":{"low":0,"high":3}}]`,
    `[{"shift":[{"low":0,"high":1},{"low":1,"high":2}]}]`,
    `[{"dig":1}]`,
    "[]",
    "[".repeat(3000) + "]".repeat(3000),
  )
  tab = open_quietly("/#street-2")
  tab.store(:local, "game/street-1", `{"order":1,"moves_shown":1,"moves":` + moves + "}")
  tab.visit("/#street-1")
  expect scene(tab) == "1 of 1" and gardens(tab) == [:flamingo, :gnome, :duck, :fountain]
  expect tab.count(role(:alert)) == 0
  expect prompt(tab) == "Pick an ornament, and then another to swap it with."
  swap(tab, 1, 3)
  tab.reload()
  expect scene(tab) == "2 of 2"
}

test "damage to one game's order doesn't stop another being kept" {
  order = each("{Size.largest()}", "{Int.max_value()}", "-1", "null")
  tab = open_quietly("/#street-1")
  tab.store(:local, "game/lot-1", `{"moves":[],"moves_shown":0,"order":` + order + "}")
  swap(tab, 1, 3)
  tab.reload()
  expect scene(tab) == "2 of 2"
}

test "stepping to a win, or reopening one, saves no result" {
  tab = open_quietly("/#street-2")
  swap(tab, 0, 1)
  tab.store(:local, "results", none)
  tab.reload()
  expect verdict(tab).contains("Gold.")
  for key in ["u", "y", "left", "right", "left", "escape", "left", "h"] { tab.press(key) }
  expect verdict(tab).contains("Gold.") and tab.stored(:local, "results") is none
}

test "with storage full, play goes on with no message, and what was kept stays" {
  tab = open_quietly("/#street-1")
  swap(tab, 1, 3)
  tab.set_storage_full(true)
  swap(tab, 1, 3)
  expect scene(tab) == "3 of 3" and tab.count(role(:alert)) == 0
  tab.reload()
  expect scene(tab) == "2 of 2"
}

// A site's keys and values share this many characters.
const quota = 5 * 1024 * 1024

fn fill_storage(tab: BrowserTab, spare: Int = 0) {
  used = tab.stored_keys(:local).sum(key => key.size + (tab.stored(:local, key) else "").size)
  tab.store(:local, "else", "x".repeat(quota - used - "else".size - spare))
}

test "with storage full, the oldest game gives up its room to a result" {
  set_time_limit(120s)
  tab = open_quietly("/")
  move_on_lots(tab, 1, 10)
  fill_storage(tab)
  tab.visit("/#street-1")
  swap(tab, 0, 3)
  expect verdict(tab).contains("Gold.") and tab.count(role(:alert)) == 0
  expect kept_streets(tab) == List.filled_by(9, i => "lot-{i + 2}").sorted()
  tab.reload()
  expect sign(tab, "street-1") == "par 1 · best 1"
}

test "however little room there is, a win is saved beside the earlier results, damaged or not" {
  set_time_limit(120s)
  saved = each(`{"fewest_moves":{"street-2":4}}`, `{"fewest_moves":{"street-2":4,"street-3":"x"}}`)
  tab = open_quietly("/")
  tab.store(:local, "results", saved)
  move_on_lots(tab, 1, 3)
  fill_storage(tab, spare: each(0, 12, 13, 70, 100))
  tab.visit("/#street-1")
  for (a, b) in [(1, 3), (1, 3), (0, 3)] { swap(tab, a, b) }
  expect tab.stored(:local, "results") == `{"fewest_moves":{"street-2":4,"street-1":3}}`
  expect tab.count(role(:alert)) == 0 and kept_streets(tab).has("lot-3")
  if saved.contains("x") { expect tab.stored(:local, "results.unread") == saved }
}

// The damaged text has to be set aside first, and is far larger than the games.
test "games that can't make enough room for a result are put back, and the page says so" {
  tab = open_quietly("/")
  tab.store(:local, "results", "?".repeat(1000))
  move_on_lots(tab, 1, 3)

  // A slot's first save also stores a short note of Stet's own, which this leaves room for.
  fill_storage(tab, spare: 400)
  tab.visit("/#street-1")
  swap(tab, 0, 3)
  expect tab.has_text(role(:alert), "Your changes couldn't be saved on this device.")
  expect kept_streets(tab) == ["lot-1", "lot-2", "lot-3", "street-1"]
  expect moves_on(tab, "lot-1") == 1
}

type Kind = damaged | won | unfinished

// Stores games of every kind on the first lots, as the first version wrote them, and each left at
// its opening. Returns them oldest first.
fn store_old_games(tab: BrowserTab, edit rng: random.Rng, count: Size) -> List<(Text, Kind)> {
  var games = List<(Text, Kind)>()
  for order, lot in rng.sample(List.filled_by(count, i => i + 1), count) {
    solution = solution_of("lot-{lot}")
    unreadable = (Kind.damaged, Text("?"))
    unplayable = (Kind.damaged, json.encode([Move.swap(0, 0)]))
    won = (Kind.won, json.encode(solution))
    begun = (Kind.unfinished, json.encode(solution[..1]))
    (kind, moves) = one_of(edit rng, [unreadable, unplayable, won, won, begun, begun, begun, begun])
    tab.store(
      :local,
      "game/lot-{lot}",
      `{"order":` + "{order + 1}" + `,"moves_shown":0,"moves":` + moves + "}",
    )
    games.push(("lot-{lot}", kind))
  }

  games
}

// Whether only the games that are first to go have gone. Damaged ones may go in any order.
fn went_in_order(games: [(Text, Kind)], left: [Text]) -> Bool {
  sound = games.filter(it => it.1 == :won) + games.filter(it => it.1 == :unfinished)
  stays = sound.map(it => left.has(it.0))
  has_damaged = games.any(it => it.1 == :damaged and left.has(it.0))
  stays == stays.sorted() and not (has_damaged and stays.has(false))
}

test "for the limit, damaged games go first, then won ones, and then unfinished, oldest first" {
  set_time_limit(120s)
  var rng = random.new(each(0..3))
  tab = open_quietly("/")
  var games = store_old_games(tab, edit rng, 30)
  for number in 1..=15 {
    slug = "street-{number}"
    solution = solution_of(slug)
    moves = if rng.below(3) == 0 { solution[..] } else { solution[..1] }
    tab.visit("/#{slug}")
    play_and_skip(tab, moves)
    if rng.below(2) == 0 { tab.press("u") }
    left = kept_streets(tab)
    expect left.size == 30 and left.has(slug) and went_in_order(games, left)
    games.retain(it => left.has(it.0))
    games.push((slug, if moves.size == solution.size { :won } else { :unfinished }))
  }

  // The old games that are left still reopen, and needn't be played again to find their endings.
  for (slug, kind) in games.filter(it => it.0.starts_with("lot")) {
    expect json.decode<KeptGame>(tab.stored(:local, key_of(slug)) else "").is_won == (kind == :won)
    expect scene_on(tab, slug).starts_with("1 of") and not tab.is_disabled("Redo")
  }
}

// Damaged results have to be set aside, so the longer they are, the more room a save takes.
test "games give up their room to a result in the same order" {
  set_time_limit(120s)
  length = each(100, 300, 500, 700)
  var rng = random.new(length)
  tab = open_quietly("/#street-1")
  tab.store(:local, "results", "?".repeat(length))
  games = store_old_games(tab, edit rng, 20)
  fill_storage(tab)
  swap(tab, 0, 3)
  left = kept_streets(tab)
  expect tab.stored(:local, "results") == `{"fewest_moves":{"street-1":1}}`
  expect games.any(it => left.has(it.0)) and games.any(it => not left.has(it.0))
  expect went_in_order(games, left)
}

test "the game that earns a result is a won one, so it gives up its room before an unfinished one" {
  tab = open_quietly("/")
  move_on_lots(tab, 1, 1)
  tab.visit("/#street-1")
  for _ in 0..2 { swap(tab, 1, 3) }
  fill_storage(tab)
  swap(tab, 0, 3)
  expect kept_streets(tab) == ["lot-1"]
  tab.reload()
  expect sign(tab, "street-1") == "par 1 · best 3"
}
