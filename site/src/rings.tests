test "a chain that ends at a content household isn't a ring" {
  expect all_in([1, 2, 2]).is_empty()
  expect suppliers([1, 2, 2]) == [0, 1, 2]
}

test "someone who points into a ring from outside is left out of it" {
  expect all_in([1, 2, 3, 1]) == [[1, 2, 3]]
  expect suppliers([1, 2, 3, 1]) == [0, 2, 3, 1]
}

test "separate rings are each found once" {
  expect all_in([2, 0, 1, 3, 5, 4]) == [[0, 2, 1], [4, 5]]
}

test "a ring can take in the whole street" {
  expect all_in([2, 0, 4, 1, 5, 3]) == [[0, 2, 4, 5, 3, 1]]
}
