// Sheets that are easy to misread: what the preview says of each, and the board that it gives.
import test_tabs { BrowserTab, css }
import ./pages { columns, open_with, two_teams }

with test_tabs

fn paste(tab: BrowserTab, lines: [Str]) {
  tab.click("Import a sheet")
  tab.paste("Paste the cells here", lines.join("\n"))
}

fn import_sheet(tab: BrowserTab, lines: [Str]) {
  paste(tab, lines)
  tab.click("Import")
}

fn findings(tab: BrowserTab) -> List<Text> { tab.texts(css(".findings li")) }

test "a curly apostrophe or a doubled space doesn't make a second child" {
  tab = open_with(two_teams())
  import_sheet(tab, ["Name,Age,Gail", "Ann Li,10,9", "Bo O'Neil,10,7", "Cy,10,5"])
  paste(tab, ["Name,Age,Gail", "Ann  Li,10,4", "Bo O’Neil,10,8"])
  expect findings(tab) == [
    "0 new children and 2 scores.",
    "2 earlier scores will be replaced. Naming a day keeps both.",
  ]
  tab.click("Import")
  expect columns(tab) == ["Bo O'Neil Cy", "Ann Li", ""]
}

fn warnings(tab: BrowserTab) -> List<Text> { tab.texts(css("form .alert.warning li")) }

const two_anns = "There would be two children called Ann Li, with bibs 1 and 11."

test "a known name with a new bib is a new child, and the preview warns of it" {
  tab = open_with(two_teams())
  import_sheet(tab, ["Name,Bib,Age,Gail", "Ann Li,1,10,9"])
  paste(tab, ["Name,Bib,Age,Gail", "Ann Li,11,10,7"])
  expect warnings(tab) == [two_anns]
  tab.click("Import")
  expect columns(tab) == ["Ann Li Ann Li", "", ""]
}

test "namesakes in one sheet are warned of only while they're new" {
  tab = open_with(two_teams())
  for count in [1, 0] {
    paste(tab, ["Name,Bib,Age,Gail", "Ann Li,1,10,9", "Ann Li,11,10,7"])
    expect warnings(tab) == List.filled(count, Text(two_anns))
    tab.click("Import")
    expect columns(tab) == ["Ann Li Ann Li", "", ""]
  }
}
