import ./doubts { CloseCall }
import ./helpers { tryout_of }

fn close_to(rival: Size) -> Doubt? { Doubt.close(CloseCall { rival, chance: 0.5 }) }

test "two rivals go to one evaluator who has seen neither" {
  tryout = tryout_of([[6.0, none, none, none], [none, 6.0, none, none], [9.0, 9.0, 9.0, 9.0]])
  expect pair_up(tryout, [close_to(1), close_to(0), none], [1, 2, 3, 4]) == [3, 3, none]
}

test "the work is shared out" {
  tryout = tryout_of([[none, none], [], [], []])
  expect pair_up(tryout, List<Doubt?>.filled(4, :unseen), [1, 2]) == [1, 2, 1, 2]
}

test "an unlinked child goes to the main circle, however busy that is" {
  tryout = tryout_of([[5.0, none, none], [5.0], [5.0]])
  expect pair_up(tryout, List<Doubt?>.filled(3, :unlinked), [3]) == [3, 3, 3]
}

test "a child goes without if every available evaluator has seen them" {
  var tryout = tryout_of([[5.0, none]])
  expect pair_up(tryout, [:unlinked], [1]) == [2]
  tryout.update_evaluator(Evaluator { ..tryout.evaluators[1], is_available: false })
  expect pair_up(tryout, [:unlinked], [1]) == [none]
}

test "a printed pairing stays, and counts in its evaluator's load" {
  var tryout = tryout_of([[none, none], [], [], []])
  for child in [2, 3] { tryout.mark_printed(tryout.players[child].id, 1) }

  expect pair_up(tryout, [:unseen, :unseen, :unseen, none], [1, 2]) == [2, 2, 1, 1]
}
