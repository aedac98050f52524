import test_tabs { BrowserTab, css, in_row, open_tab }
import ./rules/helpers { with_sheet }
import ./rules/tryout { Tryout }
import ./views/pages {
  card, choose, choose_for, columns, findings, go_to, open_with, paste, rated, saved, skills_tryout,
  small_tryout, three_children,
}

with test_tabs

test "the example in README.md gives the board that's shown there" {
  tab = open_tab("/")
  paste(tab, """
    Name,Age,Goalkeeper,Gail,Stan
    Ann,10,,9,7
    Bo,10,,,5.5
    Cy,10,,7.2,
    Di,10,yes,6,4
    Ed,10,yes,4,2
    Flo,10,,,
    """)
  tab.click("Import")
  choose_for(tab, "Team 1", "Edit name and limits")
  tab.type("Roster size", "3")
  tab.click("Save")
  tab.click("Add team")
  tab.type("Name", "Team 2")
  tab.click("Save")

  expect columns(tab) == ["Ann Bo Di", "Cy Ed", "Flo"]
  expect rated(tab) == ["Ann 8.0", "Bo 6.5", "Di 5.0", "Cy 6.2", "Ed 3.0", "Flo –"]
  expect tab.texts(css(".player:has(.doubt) .name")) == ["Bo", "Cy", "Flo"]
  expect tab.texts(css(".tier .doubt")) == ["Close call", "Close call", "No scores"]
  go_to(tab, "Second look")
  expect tab.texts(css(".assignment h3")) == ["Gail 2 children", "Stan 1 child"]
}

test "every screen fits a phone" {
  tab = open_tab("/")
  tab.resize(375, 720)
  for screen in Screen.all {
    go_to(tab, screen.label)
    expect not tab.overflows_horizontally(css("html"))
  }
}

// A tooltip shows for the keyboard only if it's on something that takes the focus.
test "the keyboard can find out all that the other tooltips say" {
  tab = open_tab("/")
  for screen in Screen.all {
    go_to(tab, screen.label)

    // A dot's figures are on the child's sheet. Any new kind of tooltip needs checking here.
    expect tab.count(css("[data-tip]:not(button, .dot, .shift, line)")) == 0
  }

  go_to(tab, "Board")
  for name in tab.texts(css(".player:has(.shift) .name")) {
    tip = tab.attribute(in_row(name, css(".shift")), "data-tip") else panic("it has a tip")
    tab.press_in(card(name), "enter")
    expect tab.has_text(css("dialog"), tip)
    tab.press("escape")
  }

  go_to(tab, "Evaluators")
  tab.press_in(css("summary"), "enter")
  listed = tab.texts(css("details li"))
  expect listed.size == tab.count(css("line[data-tip]"))
  for link in listed { expect tab.count(css("line[data-tip='{link}']")) == 1 }
}

// Reads the board back, and holds it to the rules as its own headers state them.
fn expect_rules_kept(tab: BrowserTab, children: Int) {
  expect tab.count(css(".tier .player")) == children
  for at in 1..tab.count(css(".tier")) {
    tier = ".tier:nth-child({at})"
    ages = tab.texts(css("{tier} .age")).map(text => number_in(text))
    header = tab.texts(css("{tier} .count"))[0]
    expect header.starts_with("{ages.size} of ")
    expect ages.size <= number_in(header.cut(' ').1 else "")
    limit = tab.texts(css("{tier} .limits span"))[0]
    if limit != "Any age" { expect ages.all(age => age <= number_in(limit)) }
  }
}

fn number_in(text: Str) -> Int {
  text.words().list().filter_map(word => word.to_int()).first() else panic("it has a number")
}

// Dee is too old for Reds, so she and Ben can't be pinned there.
fn paired_tryout() -> Tryout {
  var tryout = small_tryout()
  ids = tryout.players.map(player => player.id)
  for at in [0, 2, 4] { tryout.pair(ids[at], ids[at + 1]) }

  tryout
}

test "the board keeps its rules, whatever someone clicks and types" {
  set_time_limit(3m)
  tab = open_with(each(small_tryout(), skills_tryout(), paired_tryout()))
  for _ in 0..5 {
    tab.run_random_steps(30)
    tab.reload()
    expect_rules_kept(tab, saved(tab).players.size)
  }
}

test "Undo goes back 100 steps, and no further" {
  set_time_limit(5m)
  changes = each(99, 100)
  tab = open_with(three_children())
  tab.click(card("Cy"))
  tab.click("Remove child")
  go_to(tab, "Scores")
  for number in 0..changes {
    tab.type("Gail’s score for Bo", if number % 2 == 0 { "6" } else { "7" })
    tab.press("enter")
  }

  for _ in 0..100 {
    expect not tab.is_disabled("Undo")
    tab.click("Undo")
  }

  go_to(tab, "Board")
  expect tab.is_disabled("Undo")
  expect rated(tab).join(", ")
    == if changes == 99 { "Ann 9.0, Bo 7.0, Cy 5.0" } else { "Ann 9.0, Bo 7.0" }
}

// A large club's tryout, with 300 children and 30 evaluators who each mark a little higher.
fn large_sheet() -> Text {
  var sheet = "Name,Bib,Age,GK,Evaluator,Score\n"
  for child in 0..300 {
    for look in 0..3 {
      evaluator = (child + look * 7) % 30
      score = 1.0 + F64(child * 37 % 300) / 50.0 + F64(evaluator) / 10.0
      keeper = if child % 12 == 0 { "yes" } else { "" }
      sheet.add(
        "Child {child},{child},{9 + child % 3},{keeper},Coach {evaluator},{score.to_fixed(1)}\n"
      )
    }
  }

  sheet
}

test "a large club's tryout is imported and placed" {
  set_time_limit(2m)
  tab = open_tab("/")
  tab.click("Import a sheet")
  tab.paste("Paste the cells here", large_sheet())
  tab.click("Import")
  expect tab.count(css(".tier")) == 26
  expect_rules_kept(tab, 300)
  go_to(tab, "Evaluators")
  most_generous_first = tab.texts(css(".circle .who b"))
  expect most_generous_first == List.filled_by(30, at => "Coach {29 - at}")
}

test "a large club with every child in a pair is moved two at a time" {
  set_time_limit(2m)
  var tryout = with_sheet(Tryout("Spring"), large_sheet())
  tryout.add_plain_teams(25, 12)
  ids = tryout.players.map(player => player.id)
  for at in 0..149 { tryout.pair(ids[at], ids[299 - at]) }

  tab = open_with(tryout)
  tab.click(card("Child 149"))
  tab.type("Goes with", "150")
  tab.press("enter")
  tab.type("Placement", "Pin to Team 1")
  tab.reload()
  expect tab.count(css(".partner")) == 300
  expect tab.texts(css(".tier:first-child .player:has(.pin) .partner")).sorted()
    == ["With Child 149", "With Child 150"]
  expect_rules_kept(tab, 300)
}

// The same club, with six skills on each of three days. Each score averages out as it was.
fn large_sheet_of_skills() -> Text {
  var sheet = "Name,Bib,Age,GK,Evaluator,Day,A,B,C,D,E,F\n"
  for line in large_sheet().lines()[1..] {
    (row, score) = line.cut_last(',')
    for day in 1..=3 { sheet.add("{row},Day {day}{",{score else ""}".repeat(6)}\n") }
  }

  sheet
}

test "a large club's marks are imported, weighed and kept" {
  set_time_limit(5m)
  tab = open_tab("/")
  tab.click("Import a sheet")
  tab.paste("Paste the cells here", large_sheet_of_skills())
  expect findings(tab)[0] == "300 new children and 16,200 marks."
  tab.click("Import")
  choose(tab, "Skills")
  tab.type("Weight of A", "Weight 5")
  tab.reload()
  expect_rules_kept(tab, 300)
  go_to(tab, "Evaluators")
  expect tab.texts(css(".circle .who b")) == List.filled_by(30, at => "Coach {29 - at}")
}
