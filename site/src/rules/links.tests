import ./helpers { tryout_of }

test "evaluators who never met are linked through a third" {
  tryout = tryout_of([[5.0, none, 6.0], [none, 7.0, 6.0]])
  expect circles(tryout) == [[1, 3, 2]]
  expect shared_count(tryout.players, 1, 2) == 0 and shared_count(tryout.players, 1, 3) == 1
}

test "without a shared child, evaluators stay in separate circles" {
  tryout = tryout_of([[5.0, 6.0, none, none], [none, none, 7.0, none]])
  expect circles(tryout) == [[1, 2], [3], [4]]
}

test "a tryout with no evaluators has no circles" { expect circles(tryout_of([])).is_empty() }
