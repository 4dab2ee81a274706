import ./game { Game }
import ./model { Model }
import ./solver

test "every street begins with envy, and with no ring waiting to trade" {
  street = numbered(each(1..=size)).street
  expect not street.is_at_peace() and street.rings().is_empty()
}

test "every street's solution wins" {
  puzzle = numbered(each(1..=size))
  var game = Game(puzzle.street)
  for move in puzzle.solution { expect game.play(move) }
  expect game.is_won()
}

test "no street can be won under par" {
  set_time_limit(120s)
  puzzle = numbered(each(1..=size))
  expect solver.shortest(puzzle.street, puzzle.par() - 1) is none
}

test "trying every sequence of moves on the plain model gives the same par" {
  set_time_limit(120s)
  puzzle = numbered(each(1..=size))
  expect Model.of(puzzle.street).is_won_best_by(puzzle.solution)
}

test "the introductions count the green households correctly" {
  expect numbered(8).street.green_count() == 5
  expect numbered(14).street.green_count() == 7
}
