// Forms that are open while another tab changes the tryout.
import json
import test_tabs { BrowserTab, css, open_tab, role, wait }
import ../rules/marks { Skill, Slot }
import ../rules/tryout { Child, Evaluator, Limits, Team, Tenths, Tryout }
import ./pages {
  card, choose, choose_for, columns, edit_details, enter, go_to, import_sheet, open_with, refusal,
  saved, three_children, two_teams,
}

with test_tabs

fn edit_team(tab: BrowserTab, name: Str) { choose_for(tab, name, "Edit name and limits") }

fn type_anns_bib() -> BrowserTab {
  tab = open_with(two_teams())
  import_sheet(tab, "Name,Age,Gail\nAnn,10,9\nBo,10,7\nCy,10,5", starts_afresh: true)
  wait(1s)
  edit_details(tab, "Ann")
  tab.type("Bib", "44")
  tab
}

test "Ann's form doesn't overwrite a child of the tryout that took the place of hers" {
  set_time_limit(3m)
  tab = type_anns_bib()
  other = open_tab("/")
  import_sheet(other, "Name,Age,Stan\nWes,12,9\nXia,12,7\nYul,12,5\nZed,12,3", starts_afresh: true)
  wait(1s)

  // A new tryout starts with one team of twelve.
  edit_team(other, "Team 1")
  other.type("Roster size", "2")
  other.click("Save")
  other.click("Add team")
  other.type("Name", "Blues")
  other.click("Save")
  wait(1s)

  if tab.is_visible("Save") { tab.click("Save") }
  expect columns(tab) == ["Wes Xia", "Yul Zed", ""]
  expect saved(tab).players.all(player => player.child.bib is none)
  expect tab.has_text(css("dialog"), "The tryout was replaced while this was open.")
  tab.click("OK")
  expect tab.count(css("dialog")) == 0
}

test "saving Ann's bib keeps the age that another tab corrected" {
  set_time_limit(3m)
  tab = type_anns_bib()
  import_sheet(open_tab("/"), "Name,Age\nAnn,12")
  wait(1s)
  tab.click("Save")
  expect saved(tab).players[0].child == Child { name: "Ann", age: 12, bib: 44 }
}

test "a bib that another tab has just given out is refused" {
  set_time_limit(3m)
  tab = open_with(three_children())
  edit_details(tab, "Ann")
  tab.type("Bib", "44")
  import_sheet(open_tab("/"), "Name,Bib,Age\nDi,44,10")
  wait(1s)
  tab.click("Save")
  expect refusal(tab) == "Di already has bib 44."
  tab.type("Bib", "45")
  tab.click("Save")
  expect saved(tab).players.map(player => player.child.bib) == [45, 2, 3, 44]
}

fn spring() -> Tryout {
  var tryout = two_teams()
  tryout.add_evaluator("Gail")
  tryout.add_skill("Passing")
  enter(edit tryout, "Ann", 10, [9.0])
  enter(edit tryout, "Bo", 10, [7.0])
  tryout
}

type Form =
  | child
  | team
  | evaluator
  | skill
  | tryout
  | mark
  | new_child
  | new_team
  | new_evaluator
  | sheet

fn open_form(tab: BrowserTab, form: Form) {
  match form {
    :child => edit_details(tab, "Ann")
    :team => edit_team(tab, "Reds")
    :evaluator => {
      go_to(tab, "Evaluators")
      choose_for(tab, "Gail", "Rename")
    }
    :skill => choose(tab, "Skills")
    :tryout => choose(tab, "Rename this tryout")
    :mark => {
      tab.click(card("Ann"))
      tab.click(css("summary"))
      tab.type("Evaluator", "Gail")
      tab.type("Skill", "Passing")
    }
    :new_child => {
      tab.click("Add child")
      tab.type("Age this season", "9")
    }
    :new_team => tab.click("Add team")
    :new_evaluator => {
      go_to(tab, "Evaluators")
      tab.click("Add evaluator")
    }
    :sheet => tab.click("Import a sheet")
  }
}

// One thing that can be edited in a form. This tab enters `mine`, and the other `theirs`.
table Field      | form: Form     | label: Str             | mine: Str | theirs: Str {
  child_name     | :child         | "Name"                 | "Anna"    | "Annie"
  age            | :child         | "Age this season"      | "11"      | "12"
  bib            | :child         | "Bib"                  | "44"      | "45"
  is_keeper      | :child         | "Goalkeeper"           | ""        | ""
  team_name      | :team          | "Name"                 | "Golds"   | "Greens"
  size           | :team          | "Roster size"          | "3"       | "4"
  max_age        | :team          | "Oldest age"           | "11"      | "12"
  keepers        | :team          | "Goalkeepers"          | "1"       | "2"
  evaluator_name | :evaluator     | "Name"                 | "Gayle"   | "Abigail"
  skill_name     | :skill         | "Name of Passing"      | "Pace"    | "Touch"
  weight         | :skill         | "Weight of Passing"    | "2"       | "3"
  title          | :tryout        | "Name"                 | "Fall"    | "Winter"
  mark           | :mark          | "Mark"                 | "4"       | "5"
  score          | :mark          | "Gail’s score for Ann" | "4"       | "5"
  new_child      | :new_child     | "Name"                 | "Cy"      | "Di"
  new_team       | :new_team      | "Name"                 | "Pinks"   | "Grays"
  new_evaluator  | :new_evaluator | "Name"                 | "Stan"    | "Walt"
  sheet          | :sheet         | "Paste the cells here" | "Ed"      | "Flo"
}

// Sets that field, and no other.
fn set(edit tryout: Tryout, field: Field, text: Str) {
  (id, child, team) = (tryout.players[0].id, copy tryout.players[0].child, copy tryout.teams[0])
  (evaluator, skill) = (copy tryout.evaluators[0], copy tryout.skills[1])
  number = text.to_int() else 0
  match field {
    :child_name => tryout.describe_player(id, Child { ..child, name: text })
    :age => tryout.describe_player(id, Child { ..child, age: number })
    :bib => tryout.describe_player(id, Child { ..child, bib: number })
    :is_keeper => tryout.describe_player(id, Child { ..child, is_keeper: true })
    :team_name => tryout.update_team(Team { ..team, name: text })
    :size => tryout.update_team(Team { ..team, limits: Limits { ..team.limits, size: number } })
    :max_age =>
      tryout.update_team(Team { ..team, limits: Limits { ..team.limits, max_age: number } })
    :keepers =>
      tryout.update_team(Team { ..team, limits: Limits { ..team.limits, keepers: number } })
    :evaluator_name => tryout.update_evaluator(Evaluator { ..evaluator, name: text })
    :skill_name => tryout.update_skill(Skill { ..skill, name: text })
    :weight => tryout.update_skill(Skill { ..skill, weight: number })
    :title => tryout.title = text
    :mark => tryout.set_mark(id, evaluator.id, Slot { skill: skill.id }, Tenths.units(10 * number))
    :score => tryout.set_score(id, evaluator.id, Tenths.units(10 * number))
    :new_child | :sheet => tryout.add_player(Child { name: text, age: 9 })
    :new_team => tryout.add_team(text, Limits { size: 2, keepers: 0 })
    :new_evaluator => tryout.add_evaluator(text)
  }
}

// A weight is saved as soon as it's chosen, so that waits for `finish`.
fn begin(field: Field) -> BrowserTab {
  tab = open_with(spring())
  open_form(tab, field.form)
  match field {
    :is_keeper => tab.click(field.label)
    :weight => {}
    :sheet => tab.type(field.label, "Name,Age\n{field.mine},9")
    else => tab.type(field.label, field.mine)
  }

  tab
}

// Saves the form, for as long as it's there.
fn finish(tab: BrowserTab, field: Field) {
  match field {
    :weight => for box in ["Weight of Passing", "Weight of Touch"] {
      if tab.is_visible(box) { tab.type(box, "Weight {field.mine}") }
    }
    :skill_name | :score => for box in [field.label, "Abigail’s score for Annie"] {
      if tab.is_visible(box) { tab.press_in(box, "enter") }
    }
    :mark => if tab.is_visible("Add mark") { tab.click("Add mark") }
    :sheet => for _ in 0..2 {
      if tab.is_visible(role(:button, "Import")) { tab.click("Import") }
    }
    else => if tab.is_visible("Save") { tab.click("Save") }
  }
}

// A tab that's frozen doesn't hear of what another one saves.
fn save_elsewhere(tab: BrowserTab, tryout: Tryout) {
  tab.store(:local, "tryout", json.encode(tryout), is_heard: each(true, false))
  wait(1s)
}

test "a form changes only what was edited in it, whatever another tab has changed" {
  set_time_limit(5m)
  mine = each(Field.all)
  tab = begin(mine)
  var expected = spring()
  for other in Field.all {
    // These would take the place of the box that's being typed in.
    if (mine, other) is (:score, :mark | :score) | (:skill_name, :skill_name) { continue }
    set(edit expected, other, other.theirs)
  }

  expected.update_evaluator(Evaluator { ..expected.evaluators[0], is_available: false })
  save_elsewhere(tab, expected)
  finish(tab, mine)
  set(edit expected, mine, mine.mine)
  expect saved(tab) == expected
}

test "a form that's saved as it opened changes nothing" {
  var expected = spring()
  expected.is_sample = true
  tab = open_with(expected)
  open_form(tab, each(Form.child, :team, :evaluator, :tryout))
  for field in Field.all { set(edit expected, field, field.theirs) }

  save_elsewhere(tab, expected)
  tab.click("Save")
  expect saved(tab) == expected and not tab.is_visible("Save")
}

// What another tab saves after these steps. The steps are taken first, so that they can go unheard.
fn saved_after(steps: fn(BrowserTab)) -> Tryout {
  other = open_with(spring())
  steps(other)
  wait(1s)
  tryout = saved(other)
  other.close()
  tryout
}

test "no form changes a tryout that took the place of its own, even one with the same ids" {
  set_time_limit(5m)
  replacement = saved_after(other => {
    choose(other, "Open a saved copy")
    other.add_file("copy.json", "application/json", json.encode(spring()).bytes)
    other.type(css("input[type=file]"), "copy.json")
  })

  field = each(Field.all)
  tab = begin(field)
  save_elsewhere(tab, replacement)
  finish(tab, field)
  expect saved(tab) == replacement
  expect tab.has_text(css("dialog"), "The tryout was replaced while this was open.")
}

test "a form whose child, team, evaluator or skill is gone changes nothing, and says why" {
  set_time_limit(5m)
  (field, gone) = each(
    (Field.bib, "child"),
    (:mark, "child"),
    (:score, "child"),
    (:size, "team"),
    (:evaluator_name, "evaluator"),
    (:mark, "evaluator"),
    (:skill_name, "skill"),
    (:mark, "skill"),
  )
  var without = spring()
  (child, team) = (without.players[0].id, without.teams[0].id)
  (evaluator, skill) = (without.evaluators[0].id, without.skills[1].id)
  without.add_evaluator("Stan")
  match gone {
    "child" => without.remove_player(child)
    "team" => without.remove_team(team)
    "evaluator" => without.remove_evaluator(evaluator)
    else => without.remove_skill(skill)
  }

  tab = begin(field)
  if field == :mark { tab.type("Day", "Sat") }
  save_elsewhere(tab, without)
  finish(tab, field)
  expect saved(tab) == without
  expect tab.has_text(css("dialog"), "The {gone} was removed")
}

test "a child who's added after an Undo isn't taken for the one who was undone" {
  other = open_with(spring())
  var versions = List<Tryout>()
  for name in ["Cy", "Di"] {
    open_form(other, :new_child)
    other.type("Name", name)
    other.click("Save")
    versions.push(saved(other))
    other.click("Undo")
  }

  other.close()
  tab = open_with(versions[0])
  edit_details(tab, "Cy")
  tab.type("Bib", "44")
  save_elsewhere(tab, versions[1])
  finish(tab, :bib)
  expect saved(tab) == versions[1] and tab.has_text(css("dialog"), "The child was removed")
}

test "a score that's being typed doesn't go to a tryout that took the place of its own" {
  (screen, box) =
    each(("Scores", "Gail’s score for Cy"), ("Second look", "New score for Cy from Gail"))
  var tryout = spring()
  enter(edit tryout, "Cy", 10, [])
  tab = open_with(tryout)
  go_to(tab, screen)
  tab.type(box, "4")

  tryout.take_new_id(copy tryout)
  save_elsewhere(tab, tryout)
  tab.press_in(box, "enter")
  expect saved(tab) == tryout and tab.value(box) == ""
}

test "a partner who's being typed isn't paired in a tryout that took the place of theirs" {
  var tryout = spring()
  tab = open_with(tryout)
  tab.click(card("Ann"))
  tab.type("Goes with", "Bo")

  tryout.take_new_id(copy tryout)
  save_elsewhere(tab, tryout)
  tab.press("tab")
  expect saved(tab) == tryout and tab.has_text(css("dialog"), "The tryout was replaced")
}

test "edits that are each sound are refused if they clash" {
  var tryout = spring()
  tab = open_with(tryout)
  edit_team(tab, "Reds")
  tab.type("Roster size", "1")
  set(edit tryout, :keepers, "2")
  save_elsewhere(tab, tryout)
  tab.click("Save")
  expect tab.is_visible("A team can’t have more goalkeepers than places.") and saved(tab) == tryout
}

test "a sheet isn't imported on a preview that's out of date" {
  var tryout = spring()
  tab = begin(:sheet)
  tryout.add_player(Child { name: "Ed", age: 12 })
  tab.store(:local, "tryout", json.encode(tryout), is_heard: false)
  tab.click("Import")
  expect saved(tab) == tryout and tab.has_text(css("form .alert"), "Check the preview")
  expect tab.is_visible("Changed details: Ed (age 12 to 9).")
}
