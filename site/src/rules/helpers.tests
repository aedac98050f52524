import ./tryout { Age, Child, Limits, Score, Tryout }

// Builds a tryout from a grid, with a row for each child and a column for each evaluator. The
// evaluators are A, B, C and so on, and their ids are 1, 2, 3.
pub fn tryout_of(grid: [List<Score?>]) -> Tryout {
  var tryout = Tryout("Test")
  for column in 0..(grid.map(row => row.size).max() else 0) {
    tryout.add_evaluator("{Char(u8(65 + column))}")
  }

  for number, row in grid {
    id = tryout.add_player(Child { name: "Child {number}", age: 11 })
    for column, score in row { tryout.set_score(id, column + 1, score) }
  }

  tryout
}

// A generated grid of scores. It's sparse, so that the evaluators often fall into several circles.
pub data Mark { child: Int, evaluator: Int, score: Score }
  where 0 <= child < 10 and 0 <= evaluator < 6

pub fn grid_of(marks: [Mark]) -> List<List<Score?>> {
  var grid = List.filled(10, List<Score?>.filled(6, none))
  for mark in marks.first_items(30) { grid[mark.child][mark.evaluator] = mark.score }

  grid
}

// A tryout in which two evaluators agree about every child. The first team has these limits, and so
// on.
pub fn agreed_tryout(scores: [Score], teams: [Limits]) -> Tryout {
  var tryout = tryout_of(scores.map(score => [some(score), score]))
  for number, limits in teams { tryout.add_team("Team {number}", limits) }

  tryout
}

pub fn change_child(edit tryout: Tryout, child: Size, change: fn(edit Child)) {
  var changed = copy tryout.players[child].child
  change(edit changed)
  tryout.describe_player(tryout.players[child].id, changed)
}

pub const any_age = Limits { size: 2 }
pub const under_11 = Limits { size: 2, max_age: 10 }

// The teams are Red, Blue, Green and so on. Ava, Bea and Fay are goalkeepers. The children who are
// named in `older` are 11, and the others are 10.
pub fn six_children(teams: [Limits], older: [Text]) -> Tryout {
  var tryout = agreed_tryout([9.0, 8.0, 7.0, 6.0, 5.0, 3.0], [])
  for at, limits in teams { tryout.add_team(["Red", "Blue", "Green", "Gold"][at], limits) }

  for at, name in ["Ava", "Bea", "Cal", "Dan", "Eli", "Fay"] {
    age: Age = if older.has(name) { 11 } else { 10 }
    child = Child { name, age, is_keeper: name is "Ava" | "Bea" | "Fay" }
    tryout.describe_player(tryout.players[at].id, child)
  }

  tryout
}

pub fn pin_to_team(edit tryout: Tryout, child: Size, team: Size) {
  tryout.set_pin(tryout.players[child].id, :team(tryout.teams[team].id))
}
