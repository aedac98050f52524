// This is here since only draft.stet's own tests can build a Draft by hand.
import ./keepers { Search }

// The younger has to go to the first team, so that the place which an extra could have filled isn't
// one of those that stay unfilled.
test "a draft isn't ruled out because the older held goalkeeper is needed further down" {
  openings = [
    Opening { team: 1, max_age: 19, room: 1, wanted: 1 },
    Opening { team: 2, max_age: 10, room: 2, wanted: 2 },
    Opening { team: 3, max_age: 19, room: 1, wanted: 1 },
  ]

  waiting = [
    Waiting { child: 0, age: 19, role: :held_keeper },
    Waiting { child: 1, age: 10, role: :held_keeper },
  ]
  var search = Search()
  expect search.can_finish(Draft {
    openings,
    waiting,
    youngest_extra: 19,
    allowance: 2,
    needless_cost: 5,
  })
}
