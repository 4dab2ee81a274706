import test_tabs { css, open_tab, wait }
import ./playing {
  exchange, make_move, open_quietly, places_of, play, play_swaps, solution_of, swap,
}
import ./reading { figure, garden, scene, verdict }
import ./village

with test_tabs

test "a win over par earns silver, and says what gold takes" {
  tab = open_tab("/")
  for (a, b) in [(1, 3), (1, 3), (0, 3)] { swap(tab, a, b) }
  expect verdict(tab) == "Peace in 3 moves! Silver. Win in 1 move for gold."
  tab.click("Undo")
  expect verdict(tab) == "" and not tab.is_visible("Next street")
}

test "a long win earns bronze, and petals fall only while it's shown" {
  tab = open_quietly("/#street-1")
  for _ in 0..4 { exchange(tab, :gnome, :fountain) }
  exchange(tab, :flamingo, :fountain)
  expect verdict(tab) == "Peace in 5 moves! Bronze. Win in 1 move for gold."
  expect tab.count(css(".petals i")) > 0
  tab.click("Undo")
  expect tab.count(css(".petals i")) == 0
}

test "the win isn't announced until the last ring has traded" {
  tab = open_tab("/#street-2")
  swap(tab, 0, 1)
  expect verdict(tab) == ""
  wait(2s)
  expect verdict(tab) == "Peace in 1 move! Gold. It can't be done in fewer."
  expect tab.is_focused("Next street")
}

test "the Enter that skips the last trades doesn't also press Surprise me" {
  tab = open_quietly("/#lot-42")
  play(tab, [:swap(1, 4)])
  tab.press_in(garden(0), "enter")
  tab.press_in(garden(4), "enter")
  tab.press("enter")
  expect tab.address() == "/#lot-42"
  expect verdict(tab) == "Peace in 2 moves! Gold. It can't be done in fewer."
}

// Street 1 and lot 40 are won at once, and the others after trades. A lot ends in a button, and
// these two streets in a link.
test "however a key brings on the win, it takes a new press to leave the street" {
  set_time_limit(120s)
  (slug, skip_at) = each(
    ("street-1", ""),
    ("lot-40", ""),
    ("street-2", ""),
    ("lot-42", ""),
    ("lot-42", garden(2)),
    ("lot-42", "Skip"),
  )
  (key, repeats) = (each("enter", "space"), each(0, 3))
  tab = open_quietly("/#{slug}")
  moves = solution_of(slug)
  play(tab, moves[..moves.size - 1])

  var places = places_of(moves[moves.size - 1])
  if skip_at != "" { places.push(skip_at) }
  for place in places[..places.size - 1] { tab.click(place) }
  tab.focus(places[places.size - 1])
  tab.key_down(key)
  for _ in 0..repeats {
    wait(10s)
    tab.key_repeat(key)
  }

  tab.key_up(key)
  wait(20s)
  expect tab.address() == "/#{slug}" and verdict(tab).contains("Gold.")

  tab.press(if slug.starts_with("lot") { key } else { "enter" })
  expect tab.address() != "/#{slug}" and figure(tab, "moves") == 0
}

test "one Enter too many on Forward or Redo stays on the win" {
  tab = open_quietly("/#street-8")
  play_swaps(tab, [(:globe, :fountain), (:fountain, :duck)])
  tab.click("Strike out move 1")
  for (button, presses) in [("Forward", 6), ("Redo", 2)] {
    tab.click("Undo")
    tab.focus(button)
    for _ in 0..presses { tab.press("enter") }
    expect tab.address() == "/#street-8" and scene(tab) == "5 of 5"
    expect verdict(tab).contains("Gold.") and tab.is_visible("Put it back")
  }
}

// Street 1 is won at once, and the others after trades, which a step may cut short.
test "no step gives the focus to the way out, but the next move that wins does" {
  set_time_limit(120s)
  (slug, way_out) =
    each(("street-1", "Next street"), ("street-8", "Next street"), ("lot-42", "Surprise me"))
  tab = open_quietly("/#{slug}")
  moves = solution_of(slug)
  play(tab, moves[..moves.size - 1])
  for (control, key) in [
    ("Forward", "enter"), ("Redo", "space"), ("Hint", "right"), (garden(0), "y"),
  ] {
    for is_cut_short in [false, true] {
      make_move(tab, moves[moves.size - 1])
      if not is_cut_short or not tab.is_visible("Skip") {
        wait(20s)
        expect tab.is_focused(way_out)
        tab.press("u")
      }

      tab.focus(control)
      for _ in 0..5 { tab.press(key) }
      expect tab.address() == "/#{slug}" and verdict(tab) != "" and not tab.is_focused(way_out)
      won = tab.screen()
      for later in ["enter", "h", "escape", "enter"] { tab.press(later) }
      wait(20s)
      expect tab.screen() == won and not tab.is_focused(way_out)
      tab.press("u")
    }
  }
}

test "Next street takes the focus after Put it back, a reload or Skip, but not after a step" {
  tab = open_quietly("/#street-1")
  exchange(tab, :flamingo, :fountain)
  tab.press("r")
  tab.click("Put it back")
  expect tab.is_focused("Next street")
  for key in ["u", "y"] { tab.press(key) }
  expect tab.is_visible("Next street") and not tab.is_focused("Next street")
  tab.reload()
  expect tab.is_focused("Next street")

  tab.visit("/#street-2")
  exchange(tab, :flamingo, :gnome)
  tab.click("Skip")
  expect tab.is_focused("Next street")
}

test "the whole village can be won in par, one street after another" {
  set_time_limit(120s)
  tab = open_quietly("/")
  for number in 1..=village.size {
    play(tab, village.numbered(number).solution)
    expect figure(tab, "green") == 0 and figure(tab, "moves") == figure(tab, "par")
    if number < village.size { tab.click("Next street") }
  }

  tab.click("Streets")
  expect tab.count(css(".sign .rosette.gold")) == 15
}
