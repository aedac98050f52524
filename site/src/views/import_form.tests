// The import's controls: the box for cells, a file, the ticks and "Marked by".
import test_tabs { BrowserTab, css, open_tab, wait }
import ../rules/tryout { Tryout }
import ./pages {
  columns, findings, go_to, import_sheet, open_with, paste, paste_over, rated, refusal,
  skills_tryout, small_tryout, three_children, two_days, two_teams,
}

with test_tabs

test "a sheet takes the place of the sample" {
  tab = open_tab("/")
  paste(
    tab,
    "Name\tAge\tGail\tStan\tEmail\nAnn\t9\t7\t5\ta@b\nBo\t9\t0\t6\tc@d\nCal\t9\t7.5\t\te@f",
  )
  expect findings(tab) == [
    "3 new children and 4 scores.",
    "New evaluators: Gail and Stan.",
    "1 zero is read as not seen.",
    "Skipped columns: Email.",
  ]
  tab.click("Import")
  expect columns(tab) == ["Bo Cal Ann", ""]
}

test "a volunteer's file joins the tryout that's open, in one step that can be undone" {
  tab = open_with(small_tryout())
  tab.click("Import a sheet")
  tab.add_file("stan.csv", "text/csv", "Bib,Stan\n7,9\n2,4.5\n".bytes)
  tab.drop_files(css("textarea"), ["stan.csv"])
  wait(1s)
  expect findings(tab) == [
    "0 new children and 2 scores.",
    "1 earlier score will be replaced. Naming a day keeps both.",
  ]
  tab.click("Import")
  expect columns(tab) == ["Gus Ava", "Cy Ben Flo", "Dee Eve"]
  tab.click("Undo")
  expect columns(tab) == ["Ava Ben", "Cy Dee Flo", "Gus Eve"]
}

test "a sheet with a mistake changes nothing, even in the rows before it" {
  tab = open_with(small_tryout())
  paste(tab, "Name,Stan\nGus,9\nBen,55")
  tab.click("Import")
  expect tab.is_visible("Row 3: “55” isn’t a score from 1 to 10.")
  tab.click("Cancel")
  expect columns(tab) == ["Ava Ben", "Cy Dee Flo", "Gus Eve"]
}

test "an empty form and a file that isn't text each get an explanation" {
  tab = open_tab("/")
  tab.click("Import a sheet")
  tab.click("Import")
  expect tab.is_visible("Paste some cells or choose a file first.")
  tab.add_file("scores.xlsx", "application/zip", [0x50, 0x4b, 0xff, 0xfe])
  tab.drop_files(css("textarea"), ["scores.xlsx"])
  wait(1s)
  expect tab.has_text(css("form .alert"), "That file can’t be read.")
}

const with_jerseys = "Name,Age,Jersey,Years played,Gail,Stan\nAnn,10,7,1,8,\nBo,10,23,6,7,"

fn ticks(tab: BrowserTab) -> List<Text> {
  List.filled_by(tab.count(css("fieldset label")), at => {
    box = "fieldset label:nth-of-type({at + 1})"
    "{tab.texts(css(box))[0]} {if tab.is_checked(css("{box} input")) { "on" } else { "off" }}"
  })
}

test "a column that isn't an evaluator's can be left out, even if it gets the sheet refused" {
  tab = open_with(Tryout("Empty"))
  paste(tab, with_jerseys)
  expect tab.is_visible("Row 3: “23” isn’t a score from 1 to 10.")
  expect ticks(tab) == ["Jersey on", "Years played on", "Gail on", "Stan off"]

  tab.click("Jersey")
  tab.click("Years played")
  expect findings(tab) == [
    "2 new children and 2 scores.",
    "New evaluators: Gail.",
    "Skipped columns: Jersey, Years played and Stan.",
  ]

  tab.click("Import")
  expect columns(tab) == ["Ann Bo"] and tab.texts(css(".tier .rating")) == ["8.0", "7.0"]
  go_to(tab, "Evaluators")
  expect tab.texts(css(".who b")) == ["Gail"]
}

test "a blank column becomes an evaluator if it's ticked" {
  tab = open_with(small_tryout())
  paste(tab, "Name,Vic\nAva,-")
  expect findings(tab)[1] == "Skipped columns: Vic."
  tab.click("Vic")
  expect findings(tab)[1..] == ["New evaluators: Vic."]
}

test "only a column that would be a new evaluator has a box" {
  tab = open_with(small_tryout())
  paste(tab, "Name,Age,gail,Vic,Email\nAva,10,8,7,a@b")
  expect ticks(tab) == ["Vic on"]
  tab.click("Start a new tryout in place of this one")
  expect ticks(tab) == ["gail on", "Vic on"]

  // Once Gail is known again, her column is read.
  tab.click("gail")
  tab.click("Start a new tryout in place of this one")
  expect findings(tab)[0] == "0 new children and 2 scores."

  paste_over(tab, "Name,Evaluator,Score,Station\nAva,Vic,7,1")
  expect ticks(tab).is_empty() and findings(tab)[1] == "New evaluators: Vic."
}

test "a box stays with its column when the sheet is edited, even if two have one heading" {
  tab = open_with(small_tryout())
  paste(tab, "Name,Vic,Vic\nAva,7,2")
  expect tab.is_visible("Row 2: Vic has two scores for this child.")
  tab.click(css("fieldset label:nth-of-type(2) input"))
  paste_over(tab, "Name,Uma,Vic,Vic\nAva,6,7,3")
  expect ticks(tab) == ["Uma on", "Vic on", "Vic off"]
  expect findings(tab)[0] == "0 new children and 2 scores."
}

test "a sheet of skills over two days gives each child one score" {
  tab = open_tab("/")
  paste(tab, two_days)
  expect ticks(tab) == ["Dribbling on", "Passing on", "Shooting on"]
  expect tab.is_visible("Which of these columns are skills?") and not tab.is_visible("Marked by")
  expect findings(tab) == [
    "4 new children and 8 marks.",
    "New evaluators: Gail.",
    "New skills: Dribbling, Passing and Shooting.",
    "New days: Sat and Sun.",
    "1 zero is read as not seen.",
  ]
  tab.click("Import")
  expect rated(tab) == ["Bo 7.0", "Ann 6.7", "Cy 4.0", "Di –"]
  expect tab.texts(css(".player .doubt")).last() == "No scores"
}

test "a skill's column can be left out, whether it's new or not" {
  tab = open_with(each(Tryout("Empty"), skills_tryout()))
  paste(tab, two_days.replace("0,4", "0,11"))
  expect tab.is_visible("Row 5: “11” isn’t a score from 1 to 10.")
  tab.click("Shooting")
  expect findings(tab)[0].ends_with("5 marks.")
    and findings(tab).last() == "Skipped columns: Shooting."
}

test "a volunteer's own sheet is refused until it's said who marked it" {
  tab = open_with(skills_tryout())
  paste(tab, "Name,Dribbling,Passing\nAnn,5,4.4\nBo,4,6")
  tab.click("Import")
  expect tab.has_text(css("form .alert"), "Who marked this sheet?")
  tab.click("Dribbling")
  expect tab.has_text(css("form .alert"), "“Passing” is a skill.")
  tab.click("Dribbling")

  tab.type("Marked by", "Stan")
  expect findings(tab) == ["0 new children and 4 marks.", "New evaluators: Stan."]
  tab.click("Import")
  expect rated(tab) == ["Bo 6.0", "Di –", "Ann 5.7", "Cy 3.0"]
  go_to(tab, "Evaluators")
  expect tab.texts(css(".who b")) == ["Gail", "Stan"]
  expect tab.texts(css(".verdict")) == ["marks 1.0 high", "marks 1.0 low"]
}

test "an evaluator's own column doesn't become a skill" {
  tab = open_with(two_teams())
  import_sheet(tab, "Name,Age,Gail\nAnn,10,9")
  paste(tab, "Name,Gail\nAnn,5")
  tab.type("Marked by", "Gail")
  tab.click("Import")
  expect refusal(tab)
    == "“Gail” is an evaluator, and can’t be a new skill. Clear “Marked by”, or rename the column."
  tab.type("Marked by", "")
  tab.click("Import")
  expect rated(tab) == ["Ann 5.0"]
}

test "a cell that can't be read is reported before a row that doesn't fit the tryout" {
  tab = open_with(three_children())
  paste(tab, "Name,Gail\nDi,5\nAnn,55")
  expect refusal(tab) == "Row 3: “55” isn’t a score from 1 to 10."
  paste_over(tab, "Name,Gail\nDi,5\nAnn,5")
  expect refusal(tab) == "Row 2: Di is new, and needs an age."
}

test "an evaluator's column doesn't become a skill beside an Evaluator column" {
  tab = open_with(three_children())
  paste(tab, "Name,Evaluator,Gail\nAnn,Stan,5")
  expect refusal(tab)
    == "“Gail” is an evaluator, and can’t be a new skill. Untick or rename the column."
}
