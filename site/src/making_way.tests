import json
import random
import test_tabs { BrowserTab, open_tab, role }
import ./kept { KeptGame, key_of }
import ./playing {
  exchange, one_of, open_quietly, play_and_skip, sign, solution_of, swap, swap_on_street_14,
}
import ./reading { figure, kept_streets, scene, verdict }
import ./street { Move }

with test_tabs

fn move_on_lots(tab: BrowserTab, first: Int, last: Int) {
  for lot in first..=last {
    tab.visit("/#lot-{lot}")
    swap(tab, 0, 1)
  }
}

fn win_lots(tab: BrowserTab, first: Int, last: Int) {
  for lot in first..=last {
    tab.visit("/#lot-{lot}")
    play_and_skip(tab, solution_of("lot-{lot}"))
  }
}

fn scene_on(tab: BrowserTab, slug: Str) -> Text {
  tab.visit("/#{slug}")
  scene(tab)
}

fn moves_on(tab: BrowserTab, slug: Str) -> Int {
  tab.visit("/#{slug}")
  figure(tab, "moves")
}

test "the last 30 unfinished games are kept, and opening a street doesn't count" {
  set_time_limit(120s)
  tab = open_quietly("/")
  move_on_lots(tab, 1, 31)
  tab.visit("/#lot-32")
  tab.reload()
  for (lot, moves) in [(1, 0), (2, 1), (31, 1)] { expect moves_on(tab, "lot-{lot}") == moves }

  // A step makes lot 2 the newest, but a hint or a step with nowhere to go leaves lot 3 the oldest.
  for (lot, key) in [(2, "left"), (3, "h"), (3, "right")] {
    tab.visit("/#lot-{lot}")
    tab.press(key)
  }

  move_on_lots(tab, 32, 32)
  expected = List.filled_by(29, i => "lot-{i + 4}") + ["lot-2"]
  expect kept_streets(tab) == expected.sorted()
}

test "thirty won games don't push out an unfinished one" {
  set_time_limit(240s)
  tab = open_quietly("/#street-14")
  swap_on_street_14(tab, to: 1)
  win_lots(tab, 1, 30)
  expect scene_on(tab, "street-14") == "2 of 2" and scene_on(tab, "lot-1") == "1 of 1"
  tab.visit("/#lot-2")
  expect verdict(tab).contains("Gold.") and sign(tab, "street-14") == "par 3 · in progress"
}

test "a game that's just been won stays, but is the next to make way" {
  set_time_limit(240s)
  tab = open_quietly("/")
  move_on_lots(tab, 1, 30)
  tab.visit("/#street-1")
  swap(tab, 0, 3)
  tab.reload()
  expect verdict(tab).contains("Gold.")
  for (lot, moves) in [(1, 0), (2, 1)] { expect moves_on(tab, "lot-{lot}") == moves }

  tab.visit("/#street-14")
  swap_on_street_14(tab, to: 1)
  expect scene_on(tab, "street-1") == "1 of 1"
  expect moves_on(tab, "lot-2") == 1 and sign(tab, "street-1") == "par 1 · best 1"
}

test "Strike out and Put it back each make a game the newest" {
  set_time_limit(120s)
  (button, moves) = each(("Strike out move 1", 1), ("Put it back", 2))
  tab = open_quietly("/#street-1")
  for _ in 0..2 { swap(tab, 1, 3) }
  if button == "Put it back" { tab.click("Strike out move 1") }
  other = open_tab("/")
  move_on_lots(other, 1, 29)
  tab.click(button)
  move_on_lots(other, 30, 30)
  expect kept_streets(tab).size == 30 and not kept_streets(tab).has("lot-1")
  expect figure(open_tab("/#street-1"), "moves") == moves
}

test "a step that isn't kept doesn't make the street's game newer" {
  set_time_limit(120s)
  (first, second) = (open_quietly("/#street-1"), open_tab("/#street-1"))
  exchange(first, :gnome, :fountain)
  exchange(second, :flamingo, :gnome)
  move_on_lots(second, 1, 29)
  first.click("Back")
  move_on_lots(second, 30, 30)
  first.reload()
  expect scene(first) == "1 of 1" and moves_on(second, "lot-1") == 1
}

test "a game that's put back after Start over needs a place among the 30 again" {
  set_time_limit(120s)
  first = open_quietly("/#street-1")
  exchange(first, :gnome, :fountain)
  first.press("r")
  second = open_tab("/")
  move_on_lots(second, 1, 30)
  first.click("Put it back")
  first.reload()
  expect scene(first) == "2 of 2" and kept_streets(first).size == 30
  expect moves_on(second, "lot-1") == 0 and moves_on(second, "lot-2") == 1
}

// A site's keys and values share this many characters.
const quota = 5 * 1024 * 1024

fn fill_storage(tab: BrowserTab, spare: Int = 0) {
  used = tab.stored_keys(:local).sum(key => key.size + (tab.stored(:local, key) else "").size)
  tab.store(:local, "else", "x".repeat(quota - used - "else".size - spare))
}

test "with storage full, the oldest game gives up its room to a result" {
  set_time_limit(120s)
  tab = open_quietly("/")
  move_on_lots(tab, 1, 10)
  fill_storage(tab)
  tab.visit("/#street-1")
  swap(tab, 0, 3)
  expect verdict(tab).contains("Gold.") and tab.count(role(:alert)) == 0
  expect kept_streets(tab) == List.filled_by(9, i => "lot-{i + 2}").sorted()
  tab.reload()
  expect sign(tab, "street-1") == "par 1 · best 1"
}

test "however little room there is, a win is saved beside the earlier results, damaged or not" {
  set_time_limit(120s)
  saved = each(`{"fewest_moves":{"street-2":4}}`, `{"fewest_moves":{"street-2":4,"street-3":"x"}}`)
  tab = open_quietly("/")
  tab.store(:local, "results", saved)
  move_on_lots(tab, 1, 3)
  fill_storage(tab, spare: each(0, 12, 13, 70, 100))
  tab.visit("/#street-1")
  for (a, b) in [(1, 3), (1, 3), (0, 3)] { swap(tab, a, b) }
  expect tab.stored(:local, "results") == `{"fewest_moves":{"street-2":4,"street-1":3}}`
  expect tab.count(role(:alert)) == 0 and kept_streets(tab).has("lot-3")
  if saved.contains("x") { expect tab.stored(:local, "results.unread") == saved }
}

// The damaged text has to be set aside first, and is far larger than the games.
test "games that can't make enough room for a result are put back, and the page says so" {
  tab = open_quietly("/")
  tab.store(:local, "results", "?".repeat(1000))
  move_on_lots(tab, 1, 3)

  // A slot's first save also stores a short note of Stet's own, which this leaves room for.
  fill_storage(tab, spare: 400)
  tab.visit("/#street-1")
  swap(tab, 0, 3)
  expect tab.has_text(role(:alert), "Your changes couldn't be saved on this device.")
  expect kept_streets(tab) == ["lot-1", "lot-2", "lot-3", "street-1"]
  expect moves_on(tab, "lot-1") == 1
}

type Kind = damaged | won | unfinished

// Stores games of every kind on the first lots, as the first version wrote them, and each left at
// its opening. Returns them oldest first.
fn store_old_games(tab: BrowserTab, edit rng: random.Rng, count: Size) -> List<(Text, Kind)> {
  var games = List<(Text, Kind)>()
  for order, lot in rng.sample(List.filled_by(count, i => i + 1), count) {
    solution = solution_of("lot-{lot}")
    unreadable = (Kind.damaged, Text("?"))
    unplayable = (Kind.damaged, json.encode([Move.swap(0, 0)]))
    won = (Kind.won, json.encode(solution))
    begun = (Kind.unfinished, json.encode(solution[..1]))
    (kind, moves) = one_of(edit rng, [unreadable, unplayable, won, won, begun, begun, begun, begun])
    tab.store(
      :local,
      "game/lot-{lot}",
      `{"order":` + "{order + 1}" + `,"moves_shown":0,"moves":` + moves + "}",
    )
    games.push(("lot-{lot}", kind))
  }

  games
}

// Whether only the games that are first to go have gone. Damaged ones may go in any order.
fn went_in_order(games: [(Text, Kind)], left: [Text]) -> Bool {
  sound = games.filter(it => it.1 == :won) + games.filter(it => it.1 == :unfinished)
  stays = sound.map(it => left.has(it.0))
  has_damaged = games.any(it => it.1 == :damaged and left.has(it.0))
  stays == stays.sorted() and not (has_damaged and stays.has(false))
}

test "for the limit, damaged games go first, then won ones, and then unfinished, oldest first" {
  set_time_limit(120s)
  var rng = random.new(each(0..3))
  tab = open_quietly("/")
  var games = store_old_games(tab, edit rng, 30)
  for number in 1..=15 {
    slug = "street-{number}"
    solution = solution_of(slug)
    moves = if rng.below(3) == 0 { solution[..] } else { solution[..1] }
    tab.visit("/#{slug}")
    play_and_skip(tab, moves)
    if rng.below(2) == 0 { tab.press("u") }
    left = kept_streets(tab)
    expect left.size == 30 and left.has(slug) and went_in_order(games, left)
    games.retain(it => left.has(it.0))
    games.push((slug, if moves.size == solution.size { :won } else { :unfinished }))
  }

  // The old games that are left still reopen, and needn't be played again to find their endings.
  for (slug, kind) in games.filter(it => it.0.starts_with("lot")) {
    expect json.decode<KeptGame>(tab.stored(:local, key_of(slug)) else "").is_won == (kind == :won)
    expect scene_on(tab, slug).starts_with("1 of") and not tab.is_disabled("Redo")
  }
}

// Damaged results have to be set aside, so the longer they are, the more room a save takes.
test "games give up their room to a result in the same order" {
  set_time_limit(120s)
  length = each(100, 300, 500, 700)
  var rng = random.new(length)
  tab = open_quietly("/#street-1")
  tab.store(:local, "results", "?".repeat(length))
  games = store_old_games(tab, edit rng, 20)
  fill_storage(tab)
  swap(tab, 0, 3)
  left = kept_streets(tab)
  expect tab.stored(:local, "results") == `{"fewest_moves":{"street-1":1}}`
  expect games.any(it => left.has(it.0)) and games.any(it => not left.has(it.0))
  expect went_in_order(games, left)
}

test "the game that earns a result is a won one, so it gives up its room before an unfinished one" {
  tab = open_quietly("/")
  move_on_lots(tab, 1, 1)
  tab.visit("/#street-1")
  for _ in 0..2 { swap(tab, 1, 3) }
  fill_storage(tab)
  swap(tab, 0, 3)
  expect kept_streets(tab) == ["lot-1"]
  tab.reload()
  expect sign(tab, "street-1") == "par 1 · best 3"
}
