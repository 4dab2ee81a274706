import ./model { Model }

test "a made-up street begins settled and envious, and its par is exact" {
  puzzle = build(random.new(each(0..40)), "")
  expect puzzle.street.rings().is_empty() and puzzle.street.green_count() >= 3
  expect 2 <= puzzle.par() <= 3
  expect solver.shortest(puzzle.street, puzzle.par() - 1) is none
  expect Model.of(puzzle.street).is_won_best_by(puzzle.solution)

  var game = Game(puzzle.street)
  for move in puzzle.solution { expect game.play(move) }
  expect game.is_won()
}
