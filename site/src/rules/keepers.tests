import ./helpers { any_age, pin_to_team, six_children, under_11 }
import ./standings { Standings }
import ./tryout { Limits, Tryout }

fn names(tryout: Tryout) -> List<Text> {
  Standings(tryout).columns().map(column => {
    column.map(child => tryout.players[child].child.name).join(" ")
  })
}

test "a goalkeeper is held back for a team that the others are too old for" {
  expect names(six_children([any_age, under_11], ["Fay"])) == ["Ava Cal", "Bea Dan", "Eli Fay"]
}

test "a place that no goalkeeper is young enough for holds nobody back" {
  tryout = six_children([any_age, any_age, under_11], ["Ava", "Bea", "Fay"])
  expect names(tryout) == ["Ava Bea", "Cal Fay", "Dan Eli", ""]
}

test "a goalkeeper passes over a team to fill the place that they were held for" {
  tryout = six_children([any_age, any_age, under_11], ["Fay"])
  expect names(tryout) == ["Ava Cal", "Dan Fay", "Bea Eli", ""]
}

test "a team whose places are all pinned needs nobody" {
  var tryout = six_children([any_age, Limits { size: 1 }, any_age], ["Fay"])
  pin_to_team(edit tryout, 3, 1)
  expect names(tryout) == ["Ava Bea", "Dan", "Cal Fay", "Eli"]
}

test "a goalkeeper isn't held back if a weaker one is young enough" {
  expect names(six_children([any_age, under_11], [])) == ["Ava Bea", "Cal Fay", "Dan Eli"]
}

test "a team keeps its strongest goalkeeper, though only they would fit a lower team" {
  tryout = six_children([any_age, under_11], ["Bea", "Fay"])
  expect names(tryout) == ["Ava Bea", "Cal Dan", "Eli Fay"]
}

test "a pinned goalkeeper isn't held back" {
  var tryout = six_children([any_age, under_11], ["Fay"])
  for child in [0, 1] { pin_to_team(edit tryout, child, 0) }

  expect names(tryout) == ["Ava Bea", "Cal Dan", "Eli Fay"]
}
