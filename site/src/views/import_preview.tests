// What the preview says that an import would change.
import test_tabs { css }
import ../rules/tryout { Bib, Child, Tryout }
import ./import_form { try_import }
import ./pages { enter, findings, open_with, paste, rated, small_tryout }

with test_tabs

test "the preview says that a child's age will change" {
  tab = open_with(small_tryout())
  paste(tab, "Name,Age,Stan\nDee,10,4")
  expect findings(tab) == ["0 new children and 1 score.", "Changed details: Dee (age 12 to 10)."]
}

test "the preview names a child who's already entered if and only if a detail changes" {
  bib: Bib? = each(some(7), none)
  known = Child { name: "Zed", age: 10, bib, is_keeper: each(true, false) }
  var tryout = small_tryout()
  tryout.remove_player(tryout.players[6].id)
  id = tryout.add_player(known)

  cells = "Name,Bib,Age,GK\nZed,{each("", "7")},{each("", "10", "11")},{each("", "yes", "no")}"
  :ready(merged, findings, _) = try_import(cells, tryout, false) else panic("the sheet is sound")
  expect findings.any(line => line.contains("Zed")) == (merged.tryout.player(id)?.child != known)
}

test "a second day replaces the first, unless it's named" {
  var tryout = Tryout("Spring")
  tryout.add_evaluator("Gail")
  enter(edit tryout, "Ann", 10, [8.0])
  tab = open_with(tryout)
  paste(tab, "Name,Gail\nAnn,5.5")
  expect tab.value("Day") == ""
  expect findings(tab)[1..] == ["1 earlier score will be replaced. Naming a day keeps both."]
  tab.click("Import")
  expect rated(tab) == ["Ann 5.5"]
  tab.click("Undo")

  for (day, news) in [("Sun", "New days: Sun."), ("sun", "")] {
    paste(tab, "Name,Gail\nAnn,5.5")
    tab.type("Day", day)
    expect findings(tab)[0] == "0 new children and 1 mark." and findings(tab)[1..].join("") == news
    tab.click("Import")
    expect rated(tab) == ["Ann 6.8"]
  }

  paste(tab, "Name,Day,Gail\nAnn,Mon,4\nAnn,Mon,6.5")
  expect tab.has_text(css("form .alert"), "Row 3: this child is listed twice for Mon.")
  tab.type("Paste the cells here", "Name,Day,Gail\nAnn,Sun,4")
  expect findings(tab)[1..] == ["1 earlier mark will be replaced. Naming another day keeps both."]
  tab.type("Paste the cells here", "Name,Day,Gail\nAnn,Mon,4\nAnn,Tue,6.5")
  expect findings(tab)[1..] == ["New days: Mon and Tue."]
  tab.click("Import")
  expect rated(tab) == ["Ann 6.0"]
}
