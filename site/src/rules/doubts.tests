import random
import ./helpers {
  agreed_tryout, any_age, change_child, draw_tryout, ranking_of, six_children, tryout_of, under_11,
}
import ./standings { Standings }
import ./tryout { Child, Limits, Score, Team, Tenths, Tryout }

const pair = Limits { size: 2 }

fn doubts(tryout: Tryout) -> List<Text> {
  Standings(tryout).doubts.map(doubt => match doubt {
    none => "sure"
    some(:unseen) => "unseen"
    some(:unlinked) => "unlinked"
    some(:close(call)) => "{call.rival} at {call.chance.to_fixed(2)}"
  })
}

// With four children the noise is sqrt(2 / 5), so a gap of 0.1 is 0.158 of a standard error.
test "a narrow gap is flagged across a cut, and not within a team" {
  expect doubts(agreed_tryout([9.0, 6.1, 6.0, 3.0], [pair, pair]))
    == ["sure", "2 at 0.44", "1 at 0.44", "sure"]
  expect doubts(agreed_tryout([9.0, 8.9, 3.1, 3.0], [pair, pair]))
    == ["sure", "sure", "sure", "sure"]
}

test "a tie for the last place is a toss-up" {
  expect doubts(agreed_tryout([9.0, 6.0, 6.0], [pair])) == ["sure", "2 at 0.50", "1 at 0.50"]
}

// Child 12 is half a millionth of a point above child 8, who was entered first and gets the place.
test "ratings that are so close that they count as a tie are a toss-up too" {
  var tryout = tryout_of([
    [none, 5.0, none, 6.5, none, none],
    [1.5, 9.5, none, 5.5, 7.5, none],
    [9.5, none, none, none, none, 1.0],
    [none, none, 5.0, none, 1.5, none],
    [1.5, none, 4.0, 7.5, 3.0, 5.5],
    [7.0, none, none, none, 5.5, none],
    [none, 2.0, 3.0, none, none, 3.0],
    [none, 6.5, none, 4.5, 9.0, none],
    [2.5, none, none, 2.0, none, 4.5],
    [5.5, none, none, none, none, none],
    [2.5, none, 3.0, none, none, 9.5],
    [6.0, none, none, 10.0, 5.5, none],
    [none, none, none, none, 2.5, none],
    [none, none, none, 6.5, none, 6.0],
  ])

  tryout.add_team("Red", Limits { size: 12, keepers: 0 })
  if each(false, true) {
    for keeper in [8, 12] {
      change_child(edit tryout, keeper, child => child.is_keeper = true)
    }
  }

  found = doubts(tryout)
  expect (found[8], found[12]) == ("12 at 0.50", "8 at 0.50")
}

test "more caution flags a wider gap" {
  var tryout = agreed_tryout([9.0, 6.4, 6.0, 3.0], [pair, pair])
  expect doubts(tryout)[1] == "sure"
  tryout.caution = :careful
  expect doubts(tryout)[1] == "2 at 0.26"
}

test "a place that an age limit or a pin decides isn't a close call" {
  close = agreed_tryout([9.0, 6.1, 6.0], [Limits { size: 2, max_age: 11 }])
  var too_old = copy close
  change_child(edit too_old, 2, child => child.age = 12)
  expect doubts(too_old) == ["sure", "sure", "sure"]

  var pinned = copy close
  pinned.set_pin(close.players[1].id, :team(close.teams[0].id))
  expect doubts(pinned) == ["sure", "sure", "sure"]
}

test "a team's only goalkeeper is weighed against other goalkeepers" {
  var tryout = agreed_tryout([9.0, 4.1, 8.0, 4.0], [pair])
  change_child(edit tryout, 1, child => child.is_keeper = true)
  expect doubts(tryout) == ["sure", "sure", "sure", "sure"]
  change_child(edit tryout, 3, child => child.is_keeper = true)
  expect doubts(tryout) == ["sure", "3 at 0.44", "sure", "1 at 0.44"]
}

test "a goalkeeper is weighed against a field player only if one can be spared" {
  var tryout = agreed_tryout([9.0, 6.1, 6.0, 3.0], [pair, pair])
  for keeper in [0, 2] {
    change_child(edit tryout, keeper, child => child.is_keeper = true)
  }

  expect doubts(tryout) == ["sure", "sure", "sure", "sure"]
  change_child(edit tryout, 3, child => child.is_keeper = true)
  expect doubts(tryout) == ["sure", "2 at 0.44", "1 at 0.44", "sure"]
}

test "a goalkeeper who's saved for a lower team isn't a close call with a far weaker child" {
  var tryout = agreed_tryout([9.0, 8.0, 4.0, 1.0], [pair, pair])
  for keeper in [0, 1] {
    change_child(edit tryout, keeper, child => child.is_keeper = true)
  }

  tryout.add_player(Child { name: "Absent", age: 11, is_keeper: true })
  expect doubts(tryout) == ["sure", "sure", "sure", "sure", "unseen"]
}

fn with_score(take tryout: Tryout, child: Size, score: Score) -> Tryout {
  for evaluator in [1, 2] { tryout.set_score(tryout.players[child].id, evaluator, score) }

  tryout
}

// Bea is put just behind Cal, who has Red's last place.
fn with_bea_behind(tryout: Tryout) -> Tryout { with_score(tryout, 1, 6.9) }

test "a goalkeeper can't be spared by one who's too old to take over" {
  tryout = with_bea_behind(six_children([any_age, under_11], ["Fay"]))
  expect doubts(tryout).all(doubt => doubt == "sure")
}

test "a goalkeeper can't be spared by one who's pinned" {
  var tryout = with_bea_behind(six_children([any_age, any_age], []))
  tryout.set_pin(tryout.players[5].id, :not_placed)
  expect doubts(tryout).all(doubt => doubt == "sure")
}

test "a place that no goalkeeper is young enough for doesn't hide a close call" {
  tryout = with_bea_behind(six_children([any_age, any_age, under_11], ["Ava", "Bea", "Fay"]))
  expect doubts(tryout) == ["sure", "2 at 0.43", "1 at 0.43", "sure", "sure", "sure"]
}

test "a goalkeeper who's needed below isn't weighed against an extra who's too old to swap" {
  tryout = with_score(six_children([any_age, under_11], ["Bea"]), 5, 7.9)
  expect doubts(tryout).all(doubt => doubt == "sure")
}

// Blue would take Eli if Bea were on Red, and then Green would have nobody young enough.
test "a goalkeeper who was held back isn't a toss-up with a field player who's level" {
  var tryout = with_score(six_children([any_age, any_age, under_11], ["Bea", "Fay"]), 1, 7.0)
  change_child(edit tryout, 4, child => child.is_keeper = true)
  expect Standings(tryout).board.places == [0, 1, 0, 1, 2, 3]
  expect doubts(tryout).all(doubt => doubt == "sure")
}

test "a goalkeeper who passed over a team isn't a toss-up with its goalkeeper" {
  var tryout = with_score(six_children([any_age, any_age, under_11], ["Fay"]), 5, 8.0)
  change_child(edit tryout, 5, child => child.age = 12)
  tryout.update_team(Team { ..tryout.teams[0], limits: Limits { size: 2, max_age: 11 } })
  expect Standings(tryout).board.places == [0, 2, 0, 1, 2, 1]
  expect doubts(tryout).all(doubt => doubt == "sure")
}

// If the young goalkeeper were the stronger, holding back the oldest would be of no use.
test "two goalkeepers who were both held back can be a close call" {
  teams = [Limits { size: 2, keepers: 0 }, Limits { size: 1, max_age: 11 }, any_age, under_11]
  var tryout = agreed_tryout([9.0, 8.0, 7.0, 6.9, 5.0, 4.0], teams)
  for at, age in [12, 12, 11, 10, 11, 11] {
    change_child(edit tryout, at, child => child = Child { ..child, age, is_keeper: at != 1 })
  }

  expect doubts(tryout) == ["sure", "sure", "3 at 0.43", "2 at 0.43", "sure", "sure"]
}

// Spreads the children out, and puts each goalkeeper in turn just behind the child above them, and
// then just ahead, to see whether it changes who has the place.
fn expect_calls_match_swaps(take tryout: Tryout) {
  ranking = ranking_of(tryout)
  for at, child in ranking {
    tryout = with_score(tryout, child, Tenths.units(98 - 7 * at))
  }

  for at in 1..ranking.size {
    (holder, keeper, tenths) = (ranking[at - 1], ranking[at], 98 - 7 * (at - 1))
    behind = Standings(with_score(tryout, keeper, Tenths.units(tenths - 1)))
    team = behind.board.places[holder]
    if not behind.board.is_keeper(keeper) or behind.board.places[keeper] <= team { continue }

    ahead = Standings(with_score(tryout, keeper, Tenths.units(tenths + 1)))
    swaps = ahead.board.places[keeper] == team and ahead.board.places[holder] != team
    is_close = behind.doubts[keeper] is some(:close(_))
    if swaps { expect is_close }

    // Where the teams that vie for the goalkeepers have different limits, the flag errs toward a
    // second look.
    first_vying = if behind.board.is_keeper(holder) { team } else { team + 1 }
    vying = tryout.teams[first_vying..].filter(other => other.limits.keepers > 0)
    if is_close and vying.all(other => other.limits.max_age == vying[0].limits.max_age) {
      expect ahead.board.places[keeper] <= team
    }
  }
}

test "a goalkeeper is a close call when a better score would win the place" (seed: u32) {
  var rng = random.new(seed)
  for _ in 0..10 { expect_calls_match_swaps(draw_tryout(edit rng)) }
}

test "a child outside the main circle is flagged as that, and is nobody's rival" {
  var tryout = tryout_of([[9.0, none], [6.0, none], [none, 6.0], [none, none]])
  tryout.add_team("Red", pair)
  expect doubts(tryout) == ["sure", "sure", "unlinked", "unseen"]
}

test "a team's second goalkeeper is weighed against a field player" {
  var tryout = agreed_tryout([9.0, 6.1, 6.0, 3.0], [pair])
  for keeper in [0, 1] {
    change_child(edit tryout, keeper, child => child.is_keeper = true)
  }

  expect doubts(tryout) == ["sure", "2 at 0.44", "1 at 0.44", "sure"]
}
