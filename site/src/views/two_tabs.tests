// Forms that are open while another tab changes the tryout.
import json
import test_tabs { BrowserTab, css, open_tab, role, wait }
import ../rules/tryout { Child, Tryout }
import ./pages { card, columns, open_with, two_teams }

with test_tabs

fn saved(tab: BrowserTab) -> Tryout { json.decode<Tryout>(tab.stored(:local, "tryout") else "") }

fn import_sheet(tab: BrowserTab, cells: Str, starts_afresh: Bool) {
  tab.click("Import a sheet")
  if starts_afresh { tab.click("Start a new tryout in place of this one") }
  tab.type("Paste the cells here", cells)
  tab.click("Import")
  wait(1s)
}

fn edit_team(tab: BrowserTab, name: Str) {
  tab.click("Options for {name}")
  tab.click(role(:menuitem, "Edit name and limits"))
}

fn type_anns_bib() -> BrowserTab {
  tab = open_with(two_teams())
  import_sheet(tab, "Name,Age,Gail\nAnn,10,9\nBo,10,7\nCy,10,5", true)
  tab.click(card("Ann"))
  tab.click("Edit details")
  tab.type("Bib", "44")
  tab
}

test "Ann's form doesn't overwrite a child of the tryout that took the place of hers" {
  tab = type_anns_bib()
  other = open_tab("/")
  import_sheet(other, "Name,Age,Stan\nWes,12,9\nXia,12,7\nYul,12,5\nZed,12,3", true)

  // A new tryout starts with one team of twelve.
  edit_team(other, "Team 1")
  other.type("Roster size", "2")
  other.click("Save")
  other.click("Add team")
  other.type("Name", "Blues")
  other.click("Save")
  wait(1s)

  if tab.is_visible("Save") { tab.click("Save") }
  expect columns(tab) == ["Wes Xia", "Yul Zed", ""]
  expect saved(tab).players.all(player => player.child.bib is none)
  expect tab.has_text(css("dialog"), "The tryout was replaced while this was open.")
  tab.click("OK")
  expect tab.count(css("dialog")) == 0
}

test "saving Ann's bib keeps the age that another tab corrected" {
  tab = type_anns_bib()
  import_sheet(open_tab("/"), "Name,Age\nAnn,12", false)
  tab.click("Save")
  expect saved(tab).players[0].child == Child { name: "Ann", age: 12, bib: 44 }
}
