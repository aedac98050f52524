import random { Rng }
import ./board { Board }
import ./pins { drop_broken_pins }
import ./proposal { propose }
import ./sheets/merge { Merged, merge }
import ./sheets/rows { Grid }
import ./sheets/sheet { Sheet, read_sheet }
import ./tryout { Age, Child, Limits, Pin, Score, Tenths, Tryout }

// Builds a tryout from a grid, with a row for each child and a column for each evaluator. The
// evaluators are A, B, C and so on, and their ids are 1, 2, 3.
pub fn tryout_of(grid: [List<Score?>]) -> Tryout {
  var tryout = Tryout("Test")
  for column in 0..(grid.map(row => row.size).max() else 0) {
    tryout.add_evaluator("{Char(u8(65 + column))}")
  }

  for number, row in grid {
    id = tryout.add_player(Child { name: "Child {number}", age: 11 })
    for column, score in row { tryout.set_score(id, column + 1, score) }
  }

  tryout
}

// A generated grid of scores. It's sparse, so that the evaluators often fall into several circles.
pub data Mark { child: Int, evaluator: Int, score: Score }
  where 0 <= child < 10 and 0 <= evaluator < 6

pub fn grid_of(marks: [Mark]) -> List<List<Score?>> {
  var grid = List.filled(10, List<Score?>.filled(6, none))
  for mark in marks.first_items(30) { grid[mark.child][mark.evaluator] = mark.score }

  grid
}

// A tryout in which two evaluators agree about every child. The first team has these limits, and so
// on.
pub fn agreed_tryout(scores: [Score], teams: [Limits]) -> Tryout {
  var tryout = tryout_of(scores.map(score => [some(score), score]))
  for number, limits in teams { tryout.add_team("Team {number}", limits) }

  tryout
}

pub fn change_child(edit tryout: Tryout, child: Size, change: fn(edit Child)) {
  var changed = copy tryout.players[child].child
  change(edit changed)
  tryout.describe_player(tryout.players[child].id, changed)
}

// The children are listed strongest first, each as an age and whether they keep goal.
pub fn tryout_with(teams: [Limits], children: [(Age, Bool)]) -> Tryout {
  var tryout = agreed_tryout(List.filled_by(children.size, at => Tenths.units(90 - at)), teams)
  for at, (age, is_keeper) in children {
    change_child(edit tryout, at, child => child = Child { ..child, age, is_keeper })
  }

  tryout
}

pub const any_age = Limits { size: 2 }
pub const under_11 = Limits { size: 2, max_age: 10 }

// The teams are Red, Blue, Green and so on. Ava, Bea and Fay are goalkeepers. The children who are
// named in `older` are 11, and the others are 10.
pub fn six_children(teams: [Limits], older: [Text]) -> Tryout {
  var tryout = agreed_tryout([9.0, 8.0, 7.0, 6.0, 5.0, 3.0], [])
  for at, limits in teams {
    tryout.add_team(["Red", "Blue", "Green", "Gold"][at], limits)
  }

  for at, name in ["Ava", "Bea", "Cal", "Dan", "Eli", "Fay"] {
    age: Age = if older.has(name) { 11 } else { 10 }
    child = Child { name, age, is_keeper: name is "Ava" | "Bea" | "Fay" }
    tryout.describe_player(tryout.players[at].id, child)
  }

  tryout
}

pub fn pin_to_team(edit tryout: Tryout, child: Size, team: Size) {
  tryout.set_pin(tryout.players[child].id, :team(tryout.teams[team].id))
}

// A small tryout that's crowded with goalkeepers and age limits. It has ties, pins and children
// with no scores, and its limits come in any order.
pub fn draw_tryout(edit rng: Rng) -> Tryout {
  var tryout = tryout_of(List.filled_by(rng.between(4, 13), _ => {
    score: Score? = if rng.chance(0.05) { none } else { Tenths.units(rng.between(40, 80)) }
    [score, score]
  }))

  for number in 0..rng.between(2, 5) {
    size = rng.between(1, 3)
    max_age: Age? = if rng.chance(0.4) { none } else { rng.between(10, 11) }
    keepers = if rng.chance(0.7) { 1 } else { rng.between(0, min(size, 2)) }
    tryout.add_team("Team {number}", Limits { size, max_age, keepers })
  }

  for child in 0..tryout.players.size {
    (age, is_keeper) = (rng.between(10, 12), rng.chance(0.5))
    describe_and_pin(edit rng, edit tryout, child, age, is_keeper)
  }

  _ = drop_broken_pins(edit tryout)
  tryout
}

// The same with up to 40 children, 10 teams and five ages, where a team may ask for more
// goalkeepers than it has places. The model's time grows steeply with the number of goalkeepers.
pub fn draw_larger_tryout(edit rng: Rng, most_keepers: Int) -> Tryout {
  var tryout = tryout_of(List.filled_by(rng.between(8, 40), _ => {
    score: Score? = if rng.chance(0.03) { none } else { Tenths.units(rng.between(10, 100)) }
    [score, score]
  }))

  (oldest, largest, open_share) = (rng.between(11, 14), rng.between(1, 5), rng.float() / 2.0)
  for number in 0..rng.between(4, 10) {
    size = rng.between(1, largest)
    max_age: Age? = if rng.chance(open_share) { none } else { rng.between(10, oldest) }
    keepers = if rng.chance(0.6) { 1 } else { rng.between(0, 3) }
    tryout.add_team("Team {number}", Limits { size, max_age, keepers })
  }

  keepers = rng.between(4, most_keepers)
  for child in 0..tryout.players.size {
    age = rng.between(10, oldest)
    describe_and_pin(edit rng, edit tryout, child, age, child < keepers)
  }

  _ = drop_broken_pins(edit tryout)
  tryout
}

// Nearly all are goalkeepers, and the last teams are for the youngest. So one hold often bears on
// another.
pub fn draw_crowded_tryout(edit rng: Rng, most_children: Int = 12) -> Tryout {
  (oldest_age, count) = (rng.between(11, 12), rng.between(4, 7))
  teams = List.filled_by(count, at => {
    is_young = at >= count - 2 and rng.chance(0.7)
    max_age: Age = if is_young {
      rng.between(10, oldest_age - 1)
    } else {
      min(rng.between(10, oldest_age + 1), oldest_age)
    }

    size = rng.between(1, 2)
    Limits { size, max_age, keepers: if at < 2 { rng.between(0, 1) } else { rng.between(1, size) } }
  })

  tryout_with(
    teams,
    List.filled_by(
      rng.between(6, most_children),
      _ => (rng.between(10, oldest_age), rng.chance(0.9)),
    ),
  )
}

// Only a few children get a pin.
fn describe_and_pin(edit rng: Rng, edit tryout: Tryout, child: Size, age: Age, is_keeper: Bool) {
  id = tryout.players[child].id
  tryout.describe_player(id, Child { name: "Child {child}", age, is_keeper })
  if rng.chance(0.03) { tryout.set_pin(id, Pin.not_placed) }
  if rng.chance(0.08) {
    pin_to_team(edit tryout, child, rng.below(tryout.teams.size))
  }
}

// The board before any team has picked.
pub fn pinned_board(tryout: Tryout) -> Board {
  propose(tryout, List<Int?>.filled(tryout.players.size, none)).board
}

// The children whom the teams can pick, strongest first. It suits a tryout whose evaluators agree.
pub fn ranking_of(tryout: Tryout) -> List<Size> {
  var ranking = List<Size>()
  for child, player in tryout.players {
    if player.pin is none and not player.scores.is_empty() { ranking.push(child) }
  }

  ranking.sorted_by(child => -tryout.players[child].scores.values()[0].units)
}

// The ages run from 10 up, and the first children are the goalkeepers.
pub fn draw_club(
  edit rng: Rng,
  teams: [Limits],
  children: Size,
  keepers: Int,
  oldest: Age,
) -> Tryout {
  var tryout =
    agreed_tryout(List.filled_by(children, _ => Tenths.units(rng.between(10, 100))), teams)
  for at in 0..children {
    age = rng.between(10, oldest)
    change_child(edit tryout, at, child => child = Child { ..child, age, is_keeper: at < keepers })
  }

  tryout
}

pub fn read_text(text: Str, left_out: [Int] = [], marked_by: Str = "", day: Str = "") -> Sheet {
  read_sheet(Grid(text), left_out: left_out, marked_by: marked_by, day: day)
}

pub fn with_sheet(tryout: Tryout, text: Str) -> Tryout { merge(tryout, read_text(text)).tryout }

// Imports each sheet in turn, into a tryout that starts empty.
pub fn merge_all(texts: [Str]) -> Merged {
  var merged = Merged { tryout: Tryout("Test") }
  for text in texts { merged = merge(merged.tryout, read_text(text)) }

  merged
}

pub const roster = "Name,Bib,Age,GK\nAva,1,10,yes\nBen,,11,"
