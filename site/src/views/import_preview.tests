// What the preview says that an import would change.
import test_tabs { css }
import ../rules/sheets/importing { Pasted, try_import }
import ../rules/tryout { Bib, Child, Tryout }
import ./pages {
  enter, findings, go_to, import_sheet, open_with, paste, paste_over, rated, small_tryout,
  three_children, two_teams, warnings,
}

with test_tabs

test "the preview says that a child's age will change" {
  tab = open_with(small_tryout())
  paste(tab, "Name,Age,Stan\nDee,10,4")
  expect findings(tab) == ["0 new children and 1 score.", "Changed details: Dee (age 12 to 10)."]
}

test "the preview names a child who's already entered if and only if a detail changes" {
  bib: Bib? = each(some(7), none)
  known = Child { name: "Zed", age: 10, bib, is_keeper: each(true, false) }
  var tryout = small_tryout()
  tryout.remove_player(tryout.players[6].id)
  id = tryout.add_player(known)

  cells = "Name,Bib,Age,GK\nZed,{each("", "7")},{each("", "10", "11")},{each("", "yes", "no")}"
  :ready(imported, changes) =
    try_import(Pasted(cells), tryout, false) else panic("the sheet is sound")
  expect finding_lines(changes).any(line => line.contains("Zed"))
    == (imported.player(id)?.child != known)
}

test "a second day replaces the first, unless it's named" {
  var tryout = Tryout("Spring")
  tryout.add_evaluator("Gail")
  enter(edit tryout, "Ann", 10, [8.0])
  tab = open_with(tryout)
  paste(tab, "Name,Gail\nAnn,5.5")
  expect tab.value("Day") == ""
  expect findings(tab)[1..] == ["1 earlier score will be replaced. Naming a day keeps both."]
  tab.click("Import")
  expect rated(tab) == ["Ann 5.5"]
  tab.click("Undo")

  for (day, news) in [("Sun", "New days: Sun."), ("sun", "")] {
    paste(tab, "Name,Gail\nAnn,5.5")
    tab.type("Day", day)
    expect findings(tab)[0] == "0 new children and 1 mark." and findings(tab)[1..].join("") == news
    tab.click("Import")
    expect rated(tab) == ["Ann 6.8"]
  }

  paste(tab, "Name,Day,Gail\nAnn,Mon,4\nAnn,Mon,6.5")
  expect tab.has_text(css("form .alert"), "Row 3: this child is listed twice for Mon.")
  paste_over(tab, "Name,Day,Gail\nAnn,Sun,4")
  expect findings(tab)[1..] == ["1 earlier mark will be replaced. Naming another day keeps both."]
  paste_over(tab, "Name,Day,Gail\nAnn,Mon,4\nAnn,Tue,6.5")
  expect findings(tab)[1..] == ["New days: Mon and Tue."]
  tab.click("Import")
  expect rated(tab) == ["Ann 6.0"]
}

test "the warnings and the findings each come in their order" {
  tab = open_with(three_children())
  paste(tab, """
    Name,Bib,Age,Position,Evaluator,Day,Passing,Overall,Notes
    Ann,1,11,GK,Gail,,,8,
    Bo,12,10,G/D,Stan,Sat,6,0,"a
    b"
    Bo,13,10,,Stan,Sat,4,,"c
    d"
    """)
  expect warnings(tab).size == 2
  expect warnings(tab)[0] == "There would be 3 children called Bo, with bibs 2, 12 and 13."
  expect warnings(tab)[1].starts_with("A cell in each of rows 3 and 4 runs over several lines.")
  expect findings(tab) == [
    "2 new children and 3 marks.",
    "New goalkeepers: Bo.",
    "New evaluators: Stan.",
    "New skills: Passing.",
    "New days: Sat.",
    "Changed details: Ann (age 10 to 11, now a goalkeeper).",
    "1 earlier mark will be replaced. Naming another day keeps both.",
    "1 zero is read as not seen.",
    "Skipped columns: Notes.",
  ]
}

test "two columns with one heading are one evaluator, whose scores no zero or blank clears" {
  tab = open_with(two_teams())
  import_sheet(tab, "Name,Age,Dave,Dave\nAnn,10,9,\nBo,10,7,\nCy,10,,4\nDi,10,,2")
  ratings: List<Text> = ["Ann 9.0", "Bo 7.0", "Cy 4.0", "Di 2.0"]
  expect rated(tab) == ratings and not tab.screen().contains("Not linked")

  paste(tab, "Name,Dave\nAnn,0\nBo,")
  expect findings(tab) == ["0 new children and 0 scores.", "1 zero is read as not seen."]
  tab.click("Import")
  expect rated(tab) == ratings
  go_to(tab, "Evaluators")
  expect tab.texts(css(".who b")) == ["Dave"]
}
