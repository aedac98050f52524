// Sheets that are easy to misread: what the preview says of each, and the board that it gives.
import test_tabs { BrowserTab, css }
import ../rules/tryout { Limits, Tryout }
import ./pages {
  columns, findings, go_to, import_sheet, open_with, paste, rated, refusal, two_teams, warnings,
}

with test_tabs

test "a curly apostrophe or a doubled space doesn't make a second child" {
  tab = open_with(two_teams())
  import_sheet(tab, "Name,Age,Gail\nAnn Li,10,9\nBo O'Neil,10,7\nCy,10,5")
  paste(tab, "Name,Age,Gail\nAnn  Li,10,4\nBo O’Neil,10,8")
  expect findings(tab) == [
    "0 new children and 2 scores.",
    "2 earlier scores will be replaced. Naming a day keeps both.",
  ]
  tab.click("Import")
  expect columns(tab) == ["Bo O'Neil Cy", "Ann Li", ""]
}

const two_anns = "There would be two children called Ann Li, with bibs 1 and 11."

test "a known name with a new bib is a new child, and the preview warns of it" {
  tab = open_with(two_teams())
  import_sheet(tab, "Name,Bib,Age,Gail\nAnn Li,1,10,9")
  paste(tab, "Name,Bib,Age,Gail\nAnn Li,11,10,7")
  expect warnings(tab) == [two_anns]
  tab.click("Import")
  expect columns(tab) == ["Ann Li Ann Li", "", ""]
}

test "namesakes in one sheet are warned of only while they're new" {
  tab = open_with(two_teams())
  for count in [1, 0] {
    paste(tab, "Name,Bib,Age,Gail\nAnn Li,1,10,9\nAnn Li,11,10,7")
    expect warnings(tab) == List.filled(count, Text(two_anns))
    tab.click("Import")
    expect columns(tab) == ["Ann Li Ann Li", "", ""]
  }
}

fn with_notes(notes: [Str], separator: Str) -> Text {
  rows = List.filled_by(4, at => "{["Ann,10,9", "Bo,10,7", "Cy,10,8", "Di,10,4"][at]},{notes[at]}")
  (["Name,Age,Gail,Notes"] + rows).join("\n").replace(",", separator)
}

const dittos = ["fast", `"`, `"`, "slow"]

test "between tabs, quotation marks in the notes lose no child" {
  notes = each(dittos, [`"fast`, "ok", `tall 5'2"`, "slow"], ["\"fast\nand tall\"", "", "", ""])
  tab = open_with(two_teams())
  paste(tab, with_notes(notes, "\t"))
  expect findings(tab)[0] == "4 new children and 4 scores." and warnings(tab).is_empty()
  tab.click("Import")
  expect columns(tab) == ["Ann Cy", "Bo Di", ""]
}

test "between commas, the preview names a row where a cell runs over several lines" {
  tab = open_with(two_teams())
  paste(tab, with_notes(dittos, ","))
  expect warnings(tab) == [
    "A cell in row 3 runs over several lines. If that’s from a ditto mark or a stray quotation mark, take it out, or the rows inside the cell are lost.",
  ]
}

test "ditto marks for an evaluator and a day are refused" {
  separator = each("\t", ",")
  lines = ["Name,Age,Evaluator,Day,Score", "Ann,10,Gail,Sat,9", `Bo,10,",",7`]
  tab = open_with(two_teams())
  import_sheet(tab, lines.join("\n").replace(",", separator))
  expect refusal(tab)
    == "Row 3: there’s a ditto mark under “Evaluator”. Write out what it stands for."
  expect columns(tab) == ["", "", ""]
}

// Reds has two places and asks for a goalkeeper, and Blues has one place.
fn paste_position(position: Str) -> BrowserTab {
  var tryout = Tryout("Spring")
  tryout.add_team("Reds", Limits { size: 2, keepers: 1 })
  tryout.add_team("Blues", Limits { size: 1, keepers: 0 })
  tab = open_with(tryout)
  paste(
    tab,
    "Name,Age,Position,Gail\nAnn,10,Defender,9\nBo,10,Midfield,7\nCy,10,Wing,5\nDi,10,{position},3",
  )
  tab
}

test "a position that only mentions goal is refused" {
  position = each("Anywhere but goal", "Goalscorer", "Defender (not GK)")
  tab = paste_position(position)
  tab.click("Import")
  expect refusal(tab)
    == "Row 5: it’s unclear whether “{position}” is a goalkeeper. If so, write “GK” or “GK/Defender”. If not, leave out goal, keeper and GK."
  expect columns(tab) == ["", "", ""]
}

test "a number under Position is refused" {
  expect refusal(paste_position("1"))
    == "Row 5: “1” under “Position” might be a mark. Write the position in words, or rename the column if it’s a skill."
}

test "a position with a goalkeeper's part makes one, whom the preview names" {
  tab = paste_position(each("G/D", "Defender or keeper"))
  expect findings(tab)
    == ["4 new children and 4 scores.", "New goalkeepers: Di.", "New evaluators: Gail."]
  tab.click("Import")
  expect columns(tab) == ["Ann Di", "Bo", "Cy"]
}

test "any other position makes a field player" {
  tab = paste_position("Left back")
  expect findings(tab) == ["4 new children and 4 scores.", "New evaluators: Gail."]
  tab.click("Import")
  expect columns(tab) == ["Ann Bo", "Cy", "Di"]
  expect tab.texts(css(".keepers.short")) == ["0 of 1 GK"]
}

test "a child who's already a goalkeeper isn't named as a new one" {
  tab = paste_position("GK")
  tab.click("Import")
  paste(tab, "Name,Age,Goalkeeper\nDi,10,yes\nEd,10,yes\nFlo,10,no\nGus,10,yes")
  expect findings(tab) == ["3 new children and 0 scores.", "New goalkeepers: Ed and Gus."]
}

fn with_absent(row: Str) -> Text {
  "Name,Age,Evaluator,Score\nAnn,10,Gail,9\nBo,10,Gail,7\nCy,10,Gail,6.9\n{row}"
}

test "a dash under Evaluator is nobody, and gets no second looks" {
  tab = open_with(two_teams())
  import_sheet(tab, with_absent(each("Di,10,-,-", "Di,10,absent,")))
  go_to(tab, "Evaluators")
  expect tab.texts(css(".who b")) == ["Gail"]
  go_to(tab, "Second look")
  expect tab.texts(css(".assignment h3")) == ["No fresh evaluator 2 children", "Gail 1 child"]
  expect tab.texts(css(".assignment .name")) == ["Bo", "Cy", "Di"]
}

test "a score from n/a has no evaluator" {
  tab = open_with(two_teams())
  paste(tab, with_absent("Di,10,n/a,5"))
  expect refusal(tab) == "Row 5: the evaluator’s name is missing."
}

test "an evaluator's own column doesn't become a skill" {
  tab = open_with(two_teams())
  import_sheet(tab, "Name,Age,Gail\nAnn,10,9")
  paste(tab, "Name,Gail\nAnn,5")
  tab.type("Marked by", "Gail")
  tab.click("Import")
  expect refusal(tab)
    == "“Gail” is an evaluator, and can’t be a new skill. Clear “Marked by”, or rename the column."
  tab.type("Marked by", "")
  tab.click("Import")
  expect rated(tab) == ["Ann 5.0"]
}
