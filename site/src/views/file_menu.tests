import json
import test_tabs { css, open_blank_tab, open_tab, wait }
import ../rules/helpers { read_text }
import ../rules/sample { sample }
import ../rules/sheets/merge { merge }
import ../rules/tryout { Child, Limits, Team, Tryout }
import ./pages {
  choose, columns, findings, go_to, import_sheet, open_with, place, rated, skills_tryout,
  small_tryout,
}

with test_tabs

test "a new tryout starts with empty teams, and every screen says what's missing" {
  tab = open_tab("/")
  tab.click("Start your own")
  tab.click("Start")
  expect tab.has_text(css("form .alert"), "Fill in all three")
  tab.type("Name", "Fall")
  tab.type("Teams", "2")
  tab.click("Start")
  expect tab.texts(css("h1")) == ["Fall"] and tab.is_visible("Paste a spreadsheet")
  expect tab.texts(css(".tier .count")) == ["0 of 12", "0 of 12", "0"]

  go_to(tab, "Second look")
  expect tab.is_visible("Nobody needs a second look.") and tab.is_disabled("Print slips")
  go_to(tab, "Evaluators")
  expect tab.is_visible("There are no evaluators yet.")
}

test "the rosters download as the board shows them" {
  tab = open_with(small_tryout())
  choose(tab, "Download the rosters")
  file = tab.downloads()[0]
  expect file.name == "Spring rosters.csv"
  expect file.text().lines()[1..] == [
    "Reds,Ava,3,10,,8.0", "Reds,Ben,2,11,,6.5", "Blues,Cy,4,11,,6.4", "Blues,Dee,1,12,,5.0",
    "Blues,Flo,6,10,yes,2.0", "Not placed,Gus,7,11,,", "Not placed,Eve,5,10,,3.0",
  ]
}

test "a saved copy opens in another browser, with its name and its pins" {
  tab = open_with(small_tryout())
  place(tab, "Eve", "Pin to Reds")
  choose(tab, "Rename this tryout")
  tab.type("Name", "Final")
  tab.click("Save")
  choose(tab, "Save a copy")

  other = open_tab("/", browser: "laptop")
  choose(other, "Open a saved copy")
  other.add_file("wrong.json", "application/json", "[]".bytes)
  other.drop_files(css("dialog h2"), ["wrong.json"])
  wait(1s)
  expect other.has_text(css("dialog .alert"), "That isn’t a saved tryout.")
  other.add_file("copy.json", "application/json", tab.downloads()[0].body)
  other.drop_files(css("dialog h2"), ["copy.json"])
  wait(1s)
  expect other.texts(css("h1")) == ["Final"] and columns(other)[0] == "Ava Eve"
}

test "another program's file doesn't open as an empty tryout" {
  tab = open_with(small_tryout())
  choose(tab, "Open a saved copy")
  tab.add_file("fixtures.json", "application/json", `{"title":"Fixtures","games":[]}`.bytes)
  tab.drop_files(css("dialog h2"), ["fixtures.json"])
  wait(1s)
  expect tab.texts(css("h1")) == ["Spring"]
  expect tab.has_text(css("dialog .alert.danger"), "That isn’t a saved tryout.")
}

test "a copy opens only if it has all three of its lists" {
  missing = each("nothing", "players", "evaluators", "teams")
  var tryout = Tryout("Fall")
  tryout.add_player(Child { name: "Mine", age: 10 })
  tryout.add_team("Reds", Limits { size: 9 })
  saved = json.encode(tryout).replace("\"{missing}\":", "\"other\":")

  tab = open_with(small_tryout())
  choose(tab, "Open a saved copy")
  tab.add_file("copy.json", "application/json", saved.bytes)
  tab.drop_files(css("dialog h2"), ["copy.json"])
  wait(1s)
  expect tab.texts(css("h1"))[0] == if missing == "nothing" { "Fall" } else { "Spring" }
}

test "the sample replaces someone's own work only if they agree" {
  tab = open_with(small_tryout())
  choose(tab, "Load the sample")
  tab.click("Cancel")
  expect tab.texts(css("h1")) == ["Spring"]
  choose(tab, "Load the sample")
  tab.click("Replace")
  expect tab.count(css(".player")) == 54
}

test "children who were added to the sample aren't replaced without a warning" {
  tab = open_tab("/")
  import_sheet(tab, "Name,Age,Gail\nMine,10,7")
  choose(tab, "Load the sample")
  expect tab.is_visible("Replace") and tab.count(css(".player")) == 55
}

test "the sample is untouched once it's loaded again, or a change to it is undone" {
  tab = open_tab("/")
  choose(tab, "Load the sample")
  tab.click("Add team")
  tab.type("Name", "Golds")
  tab.click("Save")
  tab.click("Undo")
  choose(tab, "Start a new tryout")
  expect tab.is_visible("Start") and not tab.screen().contains("This takes the place of")
}

type Work = nothing | child | score | pending | pin | limits | evaluator | only_teams

fn sample_with(work: Work) -> Tryout {
  var tryout = sample()
  (unseen, dana) = (tryout.players[53].id, tryout.evaluators[0].id)
  match work {
    :nothing => {}
    :child => tryout.add_player(Child { name: "Mine", age: 10 })
    :score => tryout.set_score(unseen, dana, 5.0)
    :pending => tryout.set_pending(unseen, dana, 5.0)
    :pin => tryout.set_pin(unseen, :not_placed)
    :limits => tryout.update_team(Team { ..tryout.teams[0], limits: Limits { size: 9 } })
    :evaluator => tryout.add_evaluator("Vic")
    :only_teams => {
      tryout = Tryout("Fall")
      tryout.add_team("Reds", Limits { size: 9, max_age: 10 })
    }
  }

  tryout
}

test "each way to replace the tryout warns first, unless it's the untouched sample" {
  work = each(Work.all)
  tab = open_with(sample_with(work))
  for option in ["Start a new tryout", "Open a saved copy", "Import a sheet", "Load the sample"] {
    if option == "Import a sheet" {
      tab.click(option)
      afresh = "Start a new tryout in place of this one"
      if not tab.is_checked(afresh) { tab.click(afresh) }
    } else {
      choose(tab, option)
    }

    expect tab.screen().contains("This takes the place of") == (work != :nothing)
    if tab.is_visible("Cancel") { tab.click("Cancel") }
  }
}

test "the page says so if what was saved can't be read" {
  tab = open_blank_tab()
  tab.store(:local, "tryout", "damaged")
  tab.visit("/")
  expect tab.has_text(css(".alert"), "can’t be read")
}

test "the scores download with blanks for those that are missing" {
  tab = open_with(small_tryout())
  choose(tab, "Download the scores")
  expect tab.downloads()[0].text().lines()[1..3] == ["Dee,1,12,,6.0,4.0", "Ben,2,11,,,5.5"]
}

test "marks download with a row for each evaluator and day, and import as a new tryout" {
  stans = read_text("Name,Dribbling,Passing\nAnn,5,4.4\nBo,4,6", marked_by: "Stan")
  tab = open_with(merge(skills_tryout(), stans).tryout)
  choose(tab, "Download the scores")
  file = tab.downloads()[0]
  expect file.text()
    .lines()[0]
    .ends_with("Name,Bib,Age,Goalkeeper,Evaluator,Day,Overall,Dribbling,Passing,Shooting")
  expect file.text().lines()[1..] == [
    "Ann,,10,,Gail,Sat,,9.0,6.0,6.0",
    "Ann,,10,,Gail,Sun,,7.0,,",
    "Ann,,10,,Stan,,,5.0,4.4,",
    "Bo,,10,,Gail,Sat,,5.0,8.0,8.0",
    "Bo,,10,,Stan,,,4.0,6.0,",
    "Cy,,10,,Gail,Sat,,,,4.0",
    "Di,,10,,,,,,,",
  ]

  tab.click("Import a sheet")
  tab.click("Start a new tryout in place of this one")
  tab.add_file("scores.csv", "text/csv", file.body)
  tab.type(css("input[type=file]"), "scores.csv")
  wait(1s)
  expect findings(tab)[0] == "4 new children and 12 marks."
  tab.click("Import")
  expect rated(tab) == ["Bo 6.0", "Ann 5.7", "Cy 3.0", "Di –"]
}
