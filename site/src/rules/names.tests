import ./helpers { with_sheet }
import ./refusals { child_problem, evaluator_problem, skill_problem, team_problem }
import ./tryout { Child, Limits, Tryout }

table Apostrophe | typed: Str {
  straight       | "'"
  closing        | "’"
  opening        | "‘"
  letter         | "ʼ"
}

table Space | typed: Str {
  plain     | " "
  no_break  | "\u{a0}"
  narrow    | "\u{202f}"
}

// The ways in which keyboards differ over one name.
data Keyboard { apostrophe: Apostrophe, space: Space, more: List<Space>, is_upper: Bool }

fn Keyboard.spell(self, name: Str) -> Text {
  gap = ([@space].list() + @more).map(space => Text(space.typed)).join("")
  spelled = name.replace("'", @apostrophe.typed).replace(" ", gap)
  if @is_upper { unicode.upper(spelled) } else { spelled }
}

// It has the name of a child, an evaluator, a day and a skill.
fn with_names(tryout: Tryout, keyboard: Keyboard) -> Tryout {
  text = "Player name,Age,Evaluator,Day,Keeper's hands\nBo O'Neil,10,Jo D'Arcy,New Year's Day,7"
  with_sheet(tryout, keyboard.spell(text))
}

test "a sheet from another keyboard adds nothing, and changes no spelling" (
  first: Keyboard,
  second: Keyboard,
) {
  tryout = with_names(Tryout("Test"), first)
  expect tryout.players.map(player => player.child.name) == [first.spell("Bo O'Neil")]
  expect with_names(tryout, second) == tryout
}

test "no form takes a name that's already there from another keyboard" (
  first: Keyboard,
  second: Keyboard,
) {
  var tryout = with_names(Tryout("Test"), first)
  tryout.add_team(first.spell("St Mary's"), Limits { size: 9 })
  child = Child { name: second.spell("Bo O'Neil"), age: 9 }
  expect child_problem(tryout.players, child, none) is not none
  expect evaluator_problem(tryout.evaluators, second.spell("Jo D'Arcy"), none) is not none
  expect skill_problem(tryout.skills, second.spell("Keeper's hands"), none) is not none
  expect team_problem(tryout.teams, second.spell("St Mary's"), none) is not none
}

test "any other difference makes another name" {
  expect not are_same("Bo O'Neil", each("Bo ONeil", "BoO'Neil", "Bo O' Neil", "Bo O'Néil"))
}
