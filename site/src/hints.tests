import test_tabs { css, open_tab }
import ./playing { open_quietly }
import ./reading { fence, garden, prompt }
import ./village

// Follows hints to the end, and checks that each one counts down from the last.
fn follow_hints(puzzle: Puzzle, edit game: Game, promised: Int) {
  for left in reverse 1..=promised {
    :suggestion(move, remaining) = for_game(puzzle, game) else panic("the hints ran out")
    expect remaining == left
    expect game.play(move)
  }

  expect game.is_won()
}

test "hints from the start win in par" {
  puzzle = village.numbered(each(1..=village.size))
  var game = Game(puzzle.street)
  follow_hints(puzzle, edit game, puzzle.par())
}

test "after any first move, hints win in as many moves as they promise" {
  puzzle = village.numbered(each(5, 7, 9))
  for move in solver.moves_on(puzzle.street) {
    var game = Game(puzzle.street)
    expect game.play(move)
    if game.is_won() { continue }
    :suggestion(_, remaining) = for_game(puzzle, game) else panic("one move lost the way")
    follow_hints(puzzle, edit game, remaining)
  }
}

// These hints aren't searched for, so the solver's proof doesn't cover them.
test "from each step of a street's own solution, the hint is its next move" {
  puzzle = village.numbered(each(1..=village.size))
  var game = Game(puzzle.street)
  for done, move in puzzle.solution {
    expect for_game(puzzle, game) == :suggestion(move, puzzle.par() - done)
    expect game.play(move)
  }
}

test "a detour that comes back to the start gets the first hint again, even beyond the search" {
  puzzle = village.numbered(15)
  var game = Game(puzzle.street)
  expect game.play(:swap(0, 7)) and for_game(puzzle, game) != :suggestion(:swap(2, 5), 4)
  expect game.play(:swap(0, 7)) and game.street() == puzzle.street
  expect for_game(puzzle, game) == :suggestion(:swap(2, 5), 4)
}

test "a hint marks its spots until the next move" with test_tabs {
  tab = open_tab("/#street-1")
  tab.click("Hint")
  expect prompt(tab) == "Peace is 1 move away. Swap the flamingo and the fountain."
  tab.click(garden(1))
  expect tab.count(css(".hinted")) == 2
    and tab.count(css("#garden-0.hinted, #garden-3.hinted")) == 2
  tab.click(garden(3))
  expect tab.count(css(".hinted")) == 0
}

test "a hint goes when its street does, by Undo, Start over or a link" with test_tabs {
  tab = open_quietly("/#street-5")
  tab.click(fence(0, 1))
  tab.click("Hint")
  expect prompt(tab).starts_with("Peace is") and tab.count(css(".hinted")) > 0
  match each("Undo", "Start over", "a link") {
    "a link" => {
      tab.click("Streets")
      tab.click(css("a[href='#street-3']"))
    }
    button => tab.click(button)
  }

  expect prompt(tab) == "Pick an ornament to swap, or a fence to raise a hedge on."
  expect tab.count(css(".hinted")) == 0
}

test "a hint can be to move a hedge" with test_tabs {
  tab = open_tab("/#street-4")
  tab.click("Hint")
  expect prompt(tab)
    == "Peace is 1 move away. Move the hedge between Rev. Quill and Mrs. Pym to stand between Rev. Quill and Ms. Abara."
  expect tab.count(css("#fence-0-2.hinted, #fence-0-1.hinted")) == 2
}

test "a hint can be to raise a hedge" with test_tabs {
  tab = open_tab("/#street-3")
  tab.click("Hint")
  expect prompt(tab) == "Peace is 1 move away. Raise a hedge between Mrs. Pym and Mr. Obi."
  expect tab.count(css(".hinted")) == 1 and tab.count(css("#fence-1-2.hinted")) == 1
}

test "far from peace, the hint is to undo" with test_tabs {
  tab = open_tab("/#street-15")
  tab.click(fence(6, 7))
  tab.click("Hint")
  expect prompt(tab) == "There's no peace within 3 moves of here. Undo, and ask again."
  tab.click("Undo")
  tab.click("Hint")
  expect prompt(tab).starts_with("Peace is 4 moves away.")
}
