// Sheets that are easy to misread: what the preview says of each, and the board that it gives.
import test_tabs { BrowserTab, css }
import ./pages { columns, open_with, two_teams }

with test_tabs

fn paste(tab: BrowserTab, lines: [Str]) {
  tab.click("Import a sheet")
  tab.paste("Paste the cells here", lines.join("\n"))
}

fn import_sheet(tab: BrowserTab, lines: [Str]) {
  paste(tab, lines)
  tab.click("Import")
}

fn findings(tab: BrowserTab) -> List<Text> { tab.texts(css(".findings li")) }

test "a curly apostrophe or a doubled space doesn't make a second child" {
  tab = open_with(two_teams())
  import_sheet(tab, ["Name,Age,Gail", "Ann Li,10,9", "Bo O'Neil,10,7", "Cy,10,5"])
  paste(tab, ["Name,Age,Gail", "Ann  Li,10,4", "Bo O’Neil,10,8"])
  expect findings(tab) == [
    "0 new children and 2 scores.",
    "2 earlier scores will be replaced. Naming a day keeps both.",
  ]
  tab.click("Import")
  expect columns(tab) == ["Bo O'Neil Cy", "Ann Li", ""]
}
