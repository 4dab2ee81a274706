import random
import test_tabs { open_tab, role }
import ./fence
import ./playing { exchange, one_of, open_quietly, play_swaps, sign, swap }
import ./reading { figure, garden, gardens, kept_streets, prompt, scene, verdict }

with test_tabs

test "a street that's left at a ring reopens at the end of its trades, with its later scenes" {
  tab = open_quietly("/#lot-42")
  play_swaps(tab, [(:gnome, :cat), (:windmill, :fountain)])
  for _ in 0..3 { tab.click("Back") }
  expect scene(tab) == "2 of 5"
  tab.visit("/#street-1")
  tab.visit("/#lot-42")
  for _ in 0..2 {
    expect scene(tab) == "3 of 5" and figure(tab, "moves") == 1 and figure(tab, "green") == 4
    expect (tab.attribute("Major Tubb's garden", "aria-description") else "").starts_with(
      "Has the gnome."
    )
    tab.reload()
  }

  tab.click("Redo")
  expect verdict(tab).contains("Gold.")
  for button in ["Undo", "Undo", "Start over"] { tab.click(button) }
  expect scene(tab) == "1 of 1"
  tab.reload()
  expect scene(tab) == "1 of 1" and kept_streets(tab).is_empty()
}

type Input = step | pick_fences | pick_gardens

test "after any moves and steps, a reload shows what skipping the trades would" {
  set_time_limit(120s)
  slug = each("street-12", "street-15", "day-2027-01-09")
  tab = open_quietly("/#{slug}")
  var rng = random.new(slug.size)
  for _ in 0..25 {
    match one_of(edit rng, [Input.step, :pick_fences, :pick_gardens, :pick_gardens]) {
      :step => tab.press(rng.sample(["left", "right", "u", "y"], 1)[0])
      :pick_fences => for _ in 0..2 {
        on = rng.sample(fence.all_among(5), 1)[0]
        tab.press_in(reading.fence(on.low, on.high), "enter")
      }
      :pick_gardens => for _ in 0..2 { tab.press_in(garden(rng.below(5)), "enter") }
    }

    tab.press("escape")
    before = (tab.screen(), gardens(tab), reading.arrows(tab))
    tab.reload()
    expect (tab.screen(), gardens(tab), reading.arrows(tab)) == before
  }
}

test "two tabs keep each other's games, and damage to one leaves the other" {
  (first, second) = (open_quietly("/#street-5"), open_tab("/#street-13"))
  exchange(first, :flamingo, :gnome)
  exchange(second, :globe, :duck)
  third = open_tab("/")
  for number in [5, 13] {
    expect sign(third, "street-{number}") == "par 2 · in progress"
    third.visit("/#street-{number}")
    expect scene(third) == "3 of 3"
  }

  third.store(
    :local,
    "game/street-13",
    `{"order":2,"moves":[{"raise":{"low":0,"high":1}}],"moves_shown":1}`,
  )
  for tab in [first, second, third] { tab.close() }
  tab = open_tab("/#street-13")
  expect scene(tab) == "1 of 1" and tab.count(role(:alert)) == 0
  expect prompt(tab) == prompt(open_tab("/#street-13", browser: "new"))
  expect sign(tab, "street-13") == "par 2"
  tab.visit("/#street-5")
  expect scene(tab) == "3 of 3"
}

test "a game is kept as it was first written, with its ending, and a link doesn't carry it" {
  written = `{"order":1,"moves":[{"raise":{"low":0,"high":1}},`
    + `{"shift":[{"low":0,"high":1},{"low":0,"high":2}]},{"swap":[0,2]}],"moves_shown":3}`
  tab = open_quietly("/#street-3")
  for (low, high) in [(0, 1), (0, 1), (0, 2)] { tab.click(reading.fence(low, high)) }
  swap(tab, 0, 2)
  expect tab.stored(:local, "game/street-3") == written.replace(":3}", `:3,"is_won":false}`)
  expect tab.address() == "/#street-3"
  friend = open_tab(tab.address(), browser: "friend")
  expect scene(friend) == "1 of 1"

  // The first version's games have no ending, and still reopen.
  friend.store(:local, "game/street-3", written)
  friend.reload()
  tab.press("escape")
  expect friend.screen().contains("You swapped") and scene(friend) == scene(tab)
}

// Swapping houses 0 and 3 wins street 1, which has four houses and no hedge.
test "a game that can't be read or played starts afresh, and the next move is kept" {
  moves = each(
    `[{"swap":[1,3]}`,
    `[{"swap":[1,3]},{"swap":[1,1]}]`,
    `[{"swap":[1,4]}]`,
    `[{"swap":[-1,3]}]`,
    `[{"swap":[1,99999999999999999999]}]`,
    `[{"swap":[0,3]},{"swap":[1,3]}]`,
    `[{"raise":{"low":0,"high":3}}]`,
    `[{"shift":[{"low":0,"high":1},{"low":1,"high":2}]}]`,
    `[{"dig":1}]`,
    "[]",
    "[".repeat(3000) + "]".repeat(3000),
  )
  tab = open_quietly("/#street-2")
  tab.store(:local, "game/street-1", `{"order":1,"moves_shown":1,"moves":` + moves + "}")
  tab.visit("/#street-1")
  expect scene(tab) == "1 of 1" and gardens(tab) == [:flamingo, :gnome, :duck, :fountain]
  expect tab.count(role(:alert)) == 0
  expect prompt(tab) == "Pick an ornament, and then another to swap it with."
  swap(tab, 1, 3)
  tab.reload()
  expect scene(tab) == "2 of 2"
}

test "damage to one game's order doesn't stop another being kept" {
  order = each("{Size.largest()}", "{Int.max_value()}", "-1", "null")
  tab = open_quietly("/#street-1")
  tab.store(:local, "game/lot-1", `{"moves":[],"moves_shown":0,"order":` + order + "}")
  swap(tab, 1, 3)
  tab.reload()
  expect scene(tab) == "2 of 2"
}

test "stepping to a win, or reopening one, saves no result" {
  tab = open_quietly("/#street-2")
  swap(tab, 0, 1)
  tab.store(:local, "results", none)
  tab.reload()
  expect verdict(tab).contains("Gold.")
  for key in ["u", "y", "left", "right", "left", "escape", "left", "h"] { tab.press(key) }
  expect verdict(tab).contains("Gold.") and tab.stored(:local, "results") is none
}
