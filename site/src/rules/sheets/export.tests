// Downloaded scores import as the same children and marks.
import ../helpers { Mark, grid_of, merge_all, read_text, roster, tryout_of }
import ../tryout { Tenths }
import ./merge { merge }

test "exported scores import as they were" (marks: List<Mark>) {
  var tryout = tryout_of(grid_of(marks))
  tryout.add_player(Child { name: "=Zoë \"Z\", Jr.", age: 9, bib: 0, is_keeper: true })
  imported = merge_all([scores_csv(tryout)]).tryout
  expect imported.players.map(player => player.child) == tryout.players.map(player => player.child)
  expect imported.players.map(player => player.average())
    == tryout.players.map(player => player.average())
  expect scores_csv(imported) == scores_csv(tryout)
}

// Every mark by its names, which don't depend on the ids.
fn all_marks(tryout: Tryout) -> Set<(Text, Text, Text?, Text?, Int)> {
  var found = Set<(Text, Text, Text?, Text?, Int)>()
  for player in tryout.players {
    for evaluator in tryout.evaluators {
      for slot, mark in player.marks_from(evaluator.id) {
        found.add(
          (
            player.child.name,
            evaluator.name,
            tryout.skill(slot.skill)?.name,
            tryout.day_name(slot.day),
            mark.units,
          )
        )
      }
    }
  }

  found
}

const odd_skills: List<Text> = ["Passing", "=1 v 1", "Left; right, \"both\"", "A"]
const odd_days: List<Text> = ["Sat", "1", "3/4", "+2, late", "0"]

data Placed { mark: Mark, skill: Int, day: Int } where 0 <= skill <= 4 and 0 <= day <= 5

test "exported marks import as they were" (marks: List<Placed>) {
  var tryout = tryout_of(grid_of([]))
  tryout.add_player(Child { name: "=Zoë \"Z\", Jr.", age: 9, bib: 0, is_keeper: true })
  for name in odd_skills { tryout.add_skill(name) }

  for placed in marks {
    slot = Slot {
      skill: tryout.skills[placed.skill].id,
      day: odd_days.get(placed.day).map(day => tryout.enter_day(day)),
    }

    id = tryout.players[placed.mark.child].id
    tryout.set_mark(id, placed.mark.evaluator + 1, slot, placed.mark.score)
  }

  imported = merge_all([scores_csv(tryout)]).tryout
  expect imported.players.map(player => player.child) == tryout.players.map(player => player.child)
  expect all_marks(imported) == all_marks(tryout)
}

test "an evaluator whose name means something else in a heading keeps their scores" {
  tryout =
    merge_all([roster, "Name,Evaluator,Score\nAva,{each("Day", "session", "Overall")},6"]).tryout
  expect all_marks(merge_all([scores_csv(tryout)]).tryout) == all_marks(tryout)
}

type Kind = child | evaluator | skill | day

// One kind has these two names, which a form or a sheet may not allow today. Each mark is
// different.
fn with_names(kind: Kind, odd: [Text]) -> Tryout {
  var tryout = Tryout("Test"), units = 10
  names = Map.of(Kind.all, other => (other, if other == kind { odd.list() } else { ["A", "B"] }))
  for name in names[Kind.child] { tryout.add_player(Child { name, age: 10 }) }

  evaluators = names[Kind.evaluator].map(name => tryout.add_evaluator(name))
  skills = names[Kind.skill].map(name => tryout.add_skill(name))
  days = names[Kind.day].map(name => tryout.add_day(name))
  for id in tryout.players.map(player => player.id) {
    for evaluator in evaluators {
      for slot in skills.flat_map(skill => days.map(day => Slot { skill, day })) {
        tryout.set_mark(id, evaluator, slot, Tenths.units(units))
        units += 1
      }
    }
  }

  tryout
}

fn expect_download_imports(tryout: Tryout) {
  sheet = read_text(scores_csv(tryout))
  imported = merge(Tryout("Test"), sheet).tryout
  expect imported.players.map(player => player.child) == tryout.players.map(player => player.child)
  expect all_marks(imported) == all_marks(tryout) and all_marks(tryout).size == 16
  expect merge(tryout, sheet).tryout == tryout
}

test "the scores of an older tryout with two spellings of a name import as they were" {
  spellings: List<Text> = each(["D'Arcy", "D’Arcy"], ["Ann Li", "Ann  Li"])
  expect_download_imports(with_names(each(Kind.all), spellings))
}

test "the scores import as they were if a name is a ditto mark" {
  expect_download_imports(with_names(each(Kind.all), [each(`"`, "”"), "Ann Li"]))
}

// A skill is called A too.
test "the scores import as they were if an evaluator is called n/a, or has a skill's name" {
  expect_download_imports(with_names(:evaluator, [each("-", "n/a", "Absent", "Gail"), "A"]))
}

test "plain scores with such names keep a column for each evaluator, and import as they were" {
  var tryout = Tryout("Test")
  ids = ["D'Arcy", "D’Arcy", "-", `"`].map(name => tryout.add_evaluator(name))
  for row, name in ["D'Arcy", "D’Arcy", `"`, "-"] {
    child = tryout.add_player(Child { name, age: 10 })
    for at, id in ids { tryout.set_score(child, id, Tenths.units(10 + 4 * row + at)) }
  }

  expect not read_text(scores_csv(tryout)).has_evaluator_per_row
  expect_download_imports(tryout)
}

test "only a download that needs it asks for exact names" {
  expect read_text(scores_csv(with_names(each(Kind.all), ["D'Arcy", "Ann Li"]))).matching == :loose
  expect read_text(scores_csv(merge_all(["Name,Bib,Age\nSam,1,10\nSam,2,10"]).tryout)).matching
    == :loose
}
