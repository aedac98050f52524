import ./tryout { Age, Child, Limits, Pin }

data Entrant { strength: Int?, age: Age = 11, is_keeper: Bool = false, pin: Pin? = none }

// The teams' ids are 1, 2, 3 and so on.
fn columns(teams: [Limits], entrants: [Entrant]) -> List<List<Size>> {
  var tryout = Tryout("Test")
  for limits in teams { tryout.add_team("Team", limits) }

  for entrant in entrants {
    id = tryout.add_player(Child { name: "Child", age: entrant.age, is_keeper: entrant.is_keeper })
    tryout.set_pin(id, entrant.pin)
  }

  strengths = entrants.map(entrant => entrant.strength)
  propose(tryout, strengths).board.columns(strengths)
}

fn field(strength: Int) -> Entrant { Entrant { strength } }
fn keeper(strength: Int) -> Entrant { Entrant { strength, is_keeper: true } }

const pair = Limits { size: 2 }

test "teams fill from the top, and the rest aren't placed" {
  expect columns([pair, pair], [3, 9, 1, 7, 5].map(field)) == [[1, 3], [4, 0], [2]]
}

test "with no teams or no children, there's still a column for those who aren't placed" {
  expect columns([], [field(1)]) == [[0]]
  expect columns([pair], []) == [[], []]
}

test "a tie goes to the child who was entered first" {
  expect columns([pair], [5, 5, 5].map(field)) == [[0, 1], [2]]
}

test "a child with no scores isn't given the last place, or listed last" {
  unseen = Entrant { strength: none }
  expect columns([pair], [field(1), unseen]) == [[0], [1]]
  expect columns([pair], [field(1), field(2), field(3), unseen]) == [[2, 1], [3, 0]]
}

test "a child who's too old for a team goes to the next one that can have them" {
  older = Entrant { strength: 9, age: 12 }
  young_pair = Limits { size: 2, max_age: 11 }
  expect columns([young_pair, pair], [older, field(1), field(2)]) == [[2, 1], [0], []]
  expect columns([young_pair], [older]) == [[], [0]]
}

test "a team keeps a place for a goalkeeper, and gives it up if there's none" {
  entrants = [field(9), field(8), field(7), field(6), keeper(1)]
  expect columns([pair, pair], entrants) == [[0, 4], [1, 2], [3]]
}

test "a team takes a second goalkeeper only if the teams below can spare one" {
  entrants = [keeper(9), keeper(8), field(7), field(6)]
  expect columns([pair, pair], entrants) == [[0, 2], [1, 3], []]
  expect columns([pair, pair], entrants + [keeper(1)]) == [[0, 1], [2, 4], [3]]
}

test "a goalkeeper isn't saved for a team that they're too old for" {
  entrants = [keeper(9), Entrant { ..keeper(8), age: 12 }, field(7)]
  expect columns([pair, Limits { size: 2, max_age: 11 }], entrants) == [[0, 1], [2], []]
}

test "the proposal works around a pin" {
  lifted = Entrant { strength: 1, pin: :team(1) }
  withdrawn = Entrant { strength: 9, pin: :not_placed }
  expect columns([pair, pair], [field(8), field(7), lifted, withdrawn]) == [[0, 2], [1], [3]]
}

test "a pin can't break a limit" {
  pinned = Entrant { strength: 5, pin: :team(1) }
  expect columns([pair, pair], [pinned, pinned, pinned]) == [[0, 1], [2], []]
  expect columns([Limits { size: 2, max_age: 10 }, pair], [pinned]) == [[], [0], []]
}
