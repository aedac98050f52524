import test_tabs { BrowserTab, css, open_tab, wait }
import ../rules/tryout { Age, Bib, Child }
import ./pages { columns, open_with, small_tryout }

with test_tabs

fn paste(tab: BrowserTab, cells: Str) {
  tab.click("Import a sheet")
  tab.type("Paste the cells here", cells)
}

test "a sheet takes the place of the sample" {
  tab = open_tab("/")
  paste(
    tab,
    "Name\tAge\tGail\tStan\tEmail\nAnn\t9\t7\t5\ta@b\nBo\t9\t0\t6\tc@d\nCal\t9\t7.5\t\te@f",
  )
  expect tab.texts(css(".findings li")) == [
    "3 new children and 4 scores.",
    "New evaluators: Gail and Stan.",
    "1 zero is read as not seen.",
    "Skipped columns: Email.",
  ]
  tab.click("Import")
  expect columns(tab) == ["Bo Cal Ann", ""]
}

test "a volunteer's file joins the tryout that's open, in one step that can be undone" {
  tab = open_with(small_tryout())
  tab.click("Import a sheet")
  tab.add_file("stan.csv", "text/csv", "Bib,Stan\n7,9\n2,4.5\n".bytes)
  tab.drop_files(css("textarea"), ["stan.csv"])
  wait(1s)
  expect tab.texts(css(".findings li"))
    == ["0 new children and 2 scores.", "1 earlier score will be replaced."]
  tab.click("Import")
  expect columns(tab) == ["Gus Ava", "Cy Ben Flo", "Dee Eve"]
  tab.click("Undo")
  expect columns(tab) == ["Ava Ben", "Cy Dee Flo", "Gus Eve"]
}

test "the preview says that a child's age will change" {
  tab = open_with(small_tryout())
  paste(tab, "Name,Age,Stan\nDee,10,4")
  expect tab.texts(css(".findings li"))
    == ["0 new children and 1 score.", "Changed details: Dee (age 12 to 10)."]
}

test "the preview names a child who's already entered if and only if a detail changes" {
  bib: Bib? = each(some(7), none)
  known = Child { name: "Zed", age: 10, bib, is_keeper: each(true, false) }
  var tryout = small_tryout()
  tryout.remove_player(tryout.players[6].id)
  id = tryout.add_player(known)

  cells = "Name,Bib,Age,GK\nZed,{each("", "7")},{each("", "10", "11")},{each("", "yes", "no")}"
  :ready(merged, findings) = try_import(cells, tryout, false) else panic("the sheet is sound")
  expect findings.any(line => line.contains("Zed")) == (merged.tryout.player(id)?.child != known)
}

test "a sheet with a mistake changes nothing, even in the rows before it" {
  tab = open_with(small_tryout())
  paste(tab, "Name,Stan\nGus,9\nBen,55")
  tab.click("Import")
  expect tab.is_visible("Row 3: “55” isn’t a score from 1 to 10.")
  tab.click("Cancel")
  expect columns(tab) == ["Ava Ben", "Cy Dee Flo", "Gus Eve"]
}

test "an empty form and a file that isn't text each get an explanation" {
  tab = open_tab("/")
  tab.click("Import a sheet")
  tab.click("Import")
  expect tab.is_visible("Paste some cells or choose a file first.")
  tab.add_file("scores.xlsx", "application/zip", [0x50, 0x4b, 0xff, 0xfe])
  tab.drop_files(css("textarea"), ["scores.xlsx"])
  wait(1s)
  expect tab.has_text(css("form .alert"), "That file can’t be read.")
}
